fn Session.ask(edit self, catalog: Catalog, lines: [Str]) -> Reply {
  var reply = Reply {}
  for line in lines {
    reply = @answer(protocol.parse_request(line) else panic("not a command"), catalog)
  }

  reply
}

fn episodes(count: Size) -> Catalog {
  Catalog.parse(List.filled_by(count, i => "뉴스 {i}").join("\n"))
}

test "the highlight reaches every match, a page at a time, and stops at the ends" {
  catalog = episodes(23)
  var session = Session.new()
  first = session.ask(catalog, ["open", "type ㄴ", "mode choose", "up"])
  expect first.total == 23 and first.skipped == 0 and first.highlight == 0

  for step in 1..30 {
    reply = session.ask(catalog, ["down"])
    number = min(step, 22)
    expect reply.skipped == number / 10 * 10 and reply.highlight == number % 10
    expect reply.matches.size == if number < 20 { 10 } else { 3 }
    expect reply.matches[number % 10] == "뉴스 {number}"
  }

  expect session.ask(catalog, ["up", "mode choose", "select"]).chosen == "뉴스 21"
}

test "leaving the choice keeps the text, and goes back to the first page" {
  catalog = episodes(23)
  var session = Session.new()
  _ = session.ask(catalog, ["open 늇", "mode choose"])
  for _ in 0..15 { _ = session.ask(catalog, ["down"]) }

  left = session.ask(catalog, ["mode latin"])
  expect left.settled == "늇" and left.highlight is none and left.matches[0] == "뉴스 0"
  expect session.ask(catalog, ["mode choose"]).highlight == 0
}

test "with no matches, there's nothing to highlight or to choose" {
  var session = Session.new()
  reply = session.ask(episodes(3), ["open 가", "mode choose", "down", "select"])
  expect reply.error == "no_match" and reply.settled == "가" and reply.highlight is none
}

test "choosing and editing don't mix" {
  catalog = episodes(3)
  var session = Session.new()
  expect session.ask(catalog, ["open 뉴", "select"]).error == "wrong_mode"
  expect session.ask(catalog, ["down"]).error == "wrong_mode"
  expect session.ask(catalog, ["mode choose", "backspace"]).error == "wrong_mode"
  expect session.ask(catalog, ["type 1"]).error == "bad_key"
  expect session.ask(catalog, ["close"]).settled == "뉴"
}
