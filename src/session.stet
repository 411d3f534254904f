// One app's session: it carries out each request, and says what the app should show. Nothing here
// waits.
import ./catalog { Catalog }
import ./field { Field }
import ./protocol { Reply, Request }
import ./refusal { Refusal }

const page_size = 10

pub type Session { field: Field? = none }

pub fn Session.new() -> Session { Session {} }

pub fn Session.answer(edit self, request: Request, catalog: Catalog) -> Reply {
  @carry_out(request, catalog) catch refusal { @refuse(refusal, catalog) }
}

// A refusal shows the field too, like every other reply.
pub fn Session.refuse(self, refusal: Refusal, catalog: Catalog) -> Reply {
  reply = if @field is some(field) { show(field, catalog) } else { Reply {} }
  reply.with_error(refusal)
}

fn Session.carry_out(edit self, request: Request, catalog: Catalog) -> Reply fails Refusal {
  // A request that's refused changes nothing.
  claim if fails { identical(self, old self) }

  match request {
    :open(text) => @field = Field.new(text)
    :close => {
      var closed = @field.take() else fail Refusal.not_open
      closed.settle()
      return Reply { ..show(closed, catalog), mode: "closed" }
    }
    :type_key(key) => @open_field().type_key(key)
    :backspace => @open_field().backspace()
    :set_mode(mode) => @open_field().set_mode(mode)
    :move_cursor(move) => @open_field().move_cursor(move)
  }

  show(@open_field(), catalog)
}

fn Session.open_field(self) -> edit Field fails Refusal { @field else fail Refusal.not_open }

fn show(field: Field, catalog: Catalog) -> Reply {
  matches = catalog.search(field)
  Reply {
    mode: field.mode.name,
    settled: field.settled_text(),
    unfinished: field.unfinished_text(),
    cursor: field.before.size,
    matches: matches.first_items(page_size).map(position => catalog.titles[position].text),
    total: matches.size,
  }
}
