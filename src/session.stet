// One app's session: it carries out each request, and says what the app should show.
part proofs/session

import ./catalog { Catalog }
import ./field { Field, unfitness }
import ./protocol { Reply, Request }
import ./refusal { Refusal }

const page_size = 10

pub type Session { field: Field? = none }

pub fn Session.new() -> Session { Session {} }

// The highlight is on one of the field's matches, unless there are none.
pub spec fn Session.is_valid(self, catalog: Catalog) -> Bool {
  if @field is some(field) { is_highlight_valid(field, catalog) } else { true }
}

spec fn is_highlight_valid(field: Field, catalog: Catalog) -> Bool {
  field.highlight == 0 or field.highlight < catalog.matches(field).size
}

// It uses no port, so one app's requests can't reach another's field. Nothing here waits, but each
// search calls `count_work`, which may.
pub fn Session.answer(edit self, request: Request, catalog: Catalog, count_work: fn(Size)) -> Reply
    uses nothing {
  proved require @is_valid(catalog)

  claim @is_valid(catalog)

  // It never panics. It also ends, so long as each call of `count_work` does, which is proved by
  // `answer_ends` in proofs/session.stet.
  claim never panics

  // A request does what its name says. It's only refused for a reason, and then changes nothing.
  claim if refusal_for(request, old @field, catalog) is some(refusal) {
    result.error == refusal.name and result.chosen is none and identical(self, old self)
  } else {
    result.error is none and is_carried_out(request, old @field, @field, result.chosen, catalog)
  }

  // The viewer stays with their alphabet until they ask for one, or start again.
  claim if old @field is some(was) and @field is some(now) {
    now.alphabet == was.alphabet or request is :set_mode(:hangul | :latin) | :open(_) | :select
  }

  // The reply shows the field as it now is, or as it was left if this request closed it.
  claim match (old @field, @field) {
    (some(was), none) => shows_closed(result, was, catalog)
    else => @is_shown_by(result, catalog)
  }

  // `listed` can be long, so it's dropped before the reply's search.
  outcome = {
    listed = if @field is some(field) and needs_list(request, field) {
      catalog.search(field, count_work)
    } else {
      []
    }

    @carry_out(request, listed, catalog)
  } catch refusal {
    return @refuse(refusal, catalog, count_work)
  }

  match outcome {
    :edited => @show(catalog, count_work)
    :chose(title) => Reply { ..@show(catalog, count_work), chosen: title }
    :closed(field) => Reply {
      ..reply_for(field, catalog.search(field, count_work), catalog),
      mode: "closed",
    }
  }
}

// A refusal shows the field too, like every other reply.
pub fn Session.refuse(self, refusal: Refusal, catalog: Catalog, count_work: fn(Size)) -> Reply {
  proved require @is_valid(catalog)

  claim result.error == refusal.name and result.chosen is none and @is_shown_by(result, catalog)

  @show(catalog, count_work).with_error(refusal)
}

fn Session.show(self, catalog: Catalog, count_work: fn(Size)) -> Reply {
  proved require @is_valid(catalog)

  field = @field else return Reply {}
  reply_for(field, catalog.search(field, count_work), catalog)
}

// Whether the request goes by the list as it was, and so takes a search before the reply's own.
fn needs_list(request: Request, field: Field) -> Bool {
  field.mode is :choose and request is :move_highlight(_) | :select
}

type Outcome = edited | chose(Text) | closed(Field)

fn Session.carry_out(edit self, request: Request, listed: [Size], catalog: Catalog) -> Outcome
    fails Refusal {
  proved require @is_valid(catalog)
  proved require if @field is some(field) and needs_list(request, field) {
    listed == catalog.matches(field)
  }

  match request {
    :open(text) => @field = Field.new(text)
    :close => {
      var closed = @field.take() else fail Refusal.not_open
      closed.set_mode(:hangul)  // which drops any highlight
      closed.settle()
      return :closed(closed)
    }
    :type_key(key) => @current_field().type_key(key)
    :press(digit) => @current_field().press(digit)
    :next => @current_field().close_letter_unless_dots()
    :backspace => @current_field().backspace()
    :set_mode(mode) => @current_field().set_mode(mode)
    :move_cursor(move) => @current_field().move_cursor(move)
    :move_highlight(direction) => @current_field().move_highlight(direction, listed.size)
    :select => return :chose(select(edit @current_field(), listed, catalog))
  }

  :edited
}

fn Session.current_field(self) -> edit Field fails Refusal { @field else fail Refusal.not_open }

// Replaces the field's text with the highlighted title, and returns that title.
fn select(edit field: Field, listed: [Size], catalog: Catalog) -> Text fails Refusal {
  proved require is_highlight_valid(field, catalog)
  proved require field.mode is not :choose or listed == catalog.matches(field)

  // The viewer gets the title that the last reply highlighted.
  claim every shown: Reply {
    if succeeds and shows(shown, old field, catalog) {
      shown.highlight is some(at) and shown.matches.get(at) == result
    }
  }

  claim if fails { identical(field, old field) }

  if field.mode is not :choose { fail Refusal.wrong_mode }
  position = listed.get(field.highlight) else fail Refusal.no_match
  title = catalog.titles[position].text
  field = Field.new(title) catch _ { panic("the catalog's titles fit in a field") }
  title
}

// ## What each request does

// Why the request has to be refused, or none if it has to be carried out.
spec fn refusal_for(request: Request, current: Field?, catalog: Catalog) -> Refusal? {
  if request is :open(text) { return unfitness(text) }
  field = current else return :not_open
  match request {
    :open(_) | :close | :backspace | :set_mode(_) => none
    :type_key(key) => field.resumed().key_refusal(key)
    :press(digit) => field.resumed().press_refusal(digit)
    :next => if field.mode is :cursor | :choose { :wrong_mode } else { none }
    :move_cursor(_) => if field.mode is :cursor { none } else { :wrong_mode }
    :move_highlight(_) => if field.mode is :choose { none } else { :wrong_mode }
    :select => {
      if field.mode is not :choose { return :wrong_mode }
      if catalog.matches(field).is_empty() { :no_match } else { none }
    }
  }
}

// Whether the request turns the first field into the second, and chooses this title.
spec fn is_carried_out(
  request: Request,
  first: Field?,
  second: Field?,
  chosen: Text?,
  catalog: Catalog,
) -> Bool {
  if (chosen is not none) != (request is :select) { return false }
  now = second else return request is :close
  if request is :open(text) { return now.is_new(text) }
  was = first else return false
  match request {
    :open(_) | :close => false
    :type_key(key) => now.has_typed(was.resumed(), key)
    :press(digit) => now.has_pressed(was.resumed(), digit)
    :next => now.has_closed_letter_unless_dots(was)
    :backspace => now.has_erased(if was.mode is :choose { was.resumed() } else { was })
    :set_mode(mode) => now.has_switched(was, mode)
    :move_cursor(move) => now.has_moved(was, move)
    :move_highlight(direction) => now.has_stepped(was, direction, catalog.matches(was).size)
    :select => catalog.matches(was).get(was.highlight) is some(position)
      and chosen == catalog.titles[position].text
      and now.is_new(catalog.titles[position].text)
  }
}

// ## Replies

spec fn Session.is_shown_by(self, reply: Reply, catalog: Catalog) -> Bool {
  field = @field else return reply == Reply { error: reply.error }
  shows(reply, field, catalog)
}

// Whether the reply has the field's mode, text and cursor, and the right page of its matches.
spec fn shows(reply: Reply, field: Field, catalog: Catalog) -> Bool {
  reply.mode == field.mode.name
    and reply.settled.char_list() == field.settled() + field.after
    and reply.cursor == field.settled().size
    and field.settled() + reply.unfinished.char_list() == field.up_to_cursor()
    and has_page(reply, catalog.matches(field), catalog)
    and if field.mode is :choose and reply.total > 0 {
      reply.skipped is some(skipped)
        and reply.highlight is some(at)
        and skipped % 10 == 0
        and skipped + at == field.highlight
        and at < reply.matches.size
    } else {
      reply.skipped is none and reply.highlight is none
    }
}

spec fn shows_closed(reply: Reply, field: Field, catalog: Catalog) -> Bool {
  reply.mode == "closed"
    and reply.settled.char_list() == field.up_to_cursor() + field.after
    and reply.cursor == field.up_to_cursor().size
    and reply.unfinished.is_empty()
    and has_page(reply, catalog.text_matches(field), catalog)
    and reply.skipped is none
    and reply.highlight is none
}

// Whether the reply counts all of these matches, and has the ten that follow those that it skips.
spec fn has_page(reply: Reply, matches: [Int], catalog: Catalog) -> Bool {
  skipped = reply.skipped else 0
  reply.total == matches.size
    and reply.matches.size == min(matches.size - skipped, 10)
    and every i, text in reply.matches {
      catalog.titles.get(matches[skipped + i]) is some(title) and title.text == text
    }
}

fn reply_for(field: Field, matches: [Size], catalog: Catalog) -> Reply {
  proved require is_highlight_valid(field, catalog) and matches == catalog.matches(field)

  claim shows(result, field, catalog)
  claim result.error is none and result.chosen is none

  is_choosing = field.mode is :choose and not matches.is_empty()
  skipped = field.highlight - field.highlight % page_size
  page = matches[skipped..].first_items(page_size)
  Reply {
    mode: field.mode.name,
    settled: field.settled_text(),
    unfinished: field.unfinished_text(),
    cursor: field.settled().size,
    matches: page.map(position => catalog.titles[position].text),
    total: matches.size,
    skipped: if is_choosing { skipped } else { none },
    highlight: if is_choosing { field.highlight - skipped } else { none },
  }
}
