// One app's session: it carries out each request, and says what the app should show. Nothing here
// waits.
import ./field { Field }
import ./protocol { Reply, Request }
import ./refusal { Refusal }

pub type Session { field: Field? = none }

pub fn Session.new() -> Session { Session {} }

pub fn Session.answer(edit self, request: Request) -> Reply {
  @carry_out(request) catch refusal { @refuse(refusal) }
}

// A refusal shows the field too, like every other reply.
pub fn Session.refuse(self, refusal: Refusal) -> Reply {
  reply = if @field is some(field) { show(field) } else { Reply {} }
  reply.with_error(refusal)
}

fn Session.carry_out(edit self, request: Request) -> Reply fails Refusal {
  // A request that's refused changes nothing.
  claim if fails { identical(self, old self) }

  match request {
    :open(text) => @field = Field.new(text)
    :close => {
      var closed = @field.take() else fail Refusal.not_open
      closed.settle()
      return Reply { ..show(closed), mode: "closed" }
    }
    :type_key(key) => @open_field().type_key(key)
    :backspace => @open_field().backspace()
    :set_mode(mode) => @open_field().set_mode(mode)
    :move_cursor(move) => @open_field().move_cursor(move)
  }

  show(@open_field())
}

fn Session.open_field(self) -> edit Field fails Refusal { @field else fail Refusal.not_open }

fn show(field: Field) -> Reply {
  Reply {
    mode: field.mode.name,
    settled: field.settled_text(),
    unfinished: field.unfinished_text(),
    cursor: field.before.size,
  }
}
