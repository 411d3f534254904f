// One app's session: it carries out each request, and says what the app should show. Nothing here
// waits.
import ./catalog { Catalog }
import ./field { Field }
import ./protocol { Reply, Request }
import ./refusal { Refusal }

const page_size = 10

pub type Session { field: Field? = none }

pub fn Session.new() -> Session { Session {} }

pub fn Session.answer(edit self, request: Request, catalog: Catalog) -> Reply {
  @carry_out(request, catalog) catch refusal { @refuse(refusal, catalog) }
}

// A refusal shows the field too, like every other reply.
pub fn Session.refuse(self, refusal: Refusal, catalog: Catalog) -> Reply {
  reply = if @field is some(field) { show(field, catalog) } else { Reply {} }
  reply.with_error(refusal)
}

fn Session.carry_out(edit self, request: Request, catalog: Catalog) -> Reply fails Refusal {
  // A request that's refused changes nothing.
  claim if fails { identical(self, old self) }

  match request {
    :open(text) => @field = Field.new(text)
    :close => {
      var closed = @field.take() else fail Refusal.not_open
      closed.set_mode(:hangul)  // which drops any highlight
      closed.settle()
      return Reply { ..show(closed, catalog), mode: "closed" }
    }
    :type_key(key) => @open_field().type_key(key)
    :backspace => @open_field().backspace()
    :set_mode(mode) => @open_field().set_mode(mode)
    :move_cursor(move) => @open_field().move_cursor(move)
    :move_highlight(direction) => {
      edit field = @open_field()
      field.move_highlight(direction, catalog.search(field).size)
    }
    :select => {
      edit field = @open_field()
      chosen = select(edit field, catalog)
      return Reply { ..show(field, catalog), chosen }
    }
  }

  show(@open_field(), catalog)
}

fn Session.open_field(self) -> edit Field fails Refusal { @field else fail Refusal.not_open }

// Replaces the field's text with the highlighted title, and returns that title.
fn select(edit field: Field, catalog: Catalog) -> Text fails Refusal {
  // The viewer gets the title that the last reply highlighted.
  claim if succeeds and show(old field, catalog) returns shown {
    shown.highlight is some(at) and shown.matches.get(at) == result
  }

  claim if fails { identical(field, old field) }

  if field.mode is not :choose { fail Refusal.wrong_mode }
  position = catalog.search(field).get(field.highlight) else fail Refusal.no_match
  title = catalog.titles[position].text
  field = Field.new(title) catch _ { panic("the catalog's titles fit in a field") }
  title
}

fn show(field: Field, catalog: Catalog) -> Reply {
  matches = catalog.search(field)
  is_choosing = field.mode is :choose and not matches.is_empty()
  skipped = field.highlight - field.highlight % page_size
  page = matches[skipped..].first_items(page_size)
  Reply {
    mode: field.mode.name,
    settled: field.settled_text(),
    unfinished: field.unfinished_text(),
    cursor: field.before.size,
    matches: page.map(position => catalog.titles[position].text),
    total: matches.size,
    skipped: if is_choosing { skipped } else { none },
    highlight: if is_choosing { field.highlight - skipped } else { none },
  }
}
