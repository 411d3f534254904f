// How the tests drive a session, and read its replies.
import ./catalog { Catalog }
import ./protocol { Reply }
import ./session { Session }

// An app that's connected to a server with this catalog, without the network.
pub type App { catalog: Catalog, session: Session }

// It starts with a field open.
pub fn App.new(catalog: Catalog, text: Str = "") -> App {
  var app = App { catalog, session: Session.new() }
  expect app.ask("open {text}").error is none
  app
}

// Sends requests such as "open, type ㄱ", and returns the last one's reply.
pub fn App.ask(edit self, requests: Str) -> Reply {
  var reply = Reply {}
  for line in requests.split_text(", ") {
    request = protocol.parse_request(line) else panic("not a command")
    reply = @session.answer(request, @catalog, _ => {})
  }

  reply
}

// The requests that press these digits in turn.
pub fn presses(digits: Str) -> Text { digits.char_list().map(digit => "press {digit}").join(", ") }

// The reply's error or else its mode, its text with what's unfinished in brackets at the cursor,
// and its matches, which have to fit on one page.
pub fn picture(reply: Reply) -> Text {
  expect reply.total == reply.matches.size
  expect reply.mode == "choose" or (reply.highlight is none and reply.skipped is none)

  chars = reply.settled.char_list()
  before = Text.from_chars(chars[..reply.cursor])
  after = Text.from_chars(chars[reply.cursor..])
  text = "{before}[{reply.unfinished}]{after}"
  "{reply.error else reply.mode}: {text} {reply.matches.join(", ")}".trim()
}

// Titles that tell the number pad's letters apart.
pub fn sample() -> Catalog {
  Catalog.parse("가족 개그 거미 고래 국가 코난 꽃길 한글 권투 CSI BTS".replace(" ", "\n"))
}
