// What goes over the wire: a request is a line of text, and a reply is a line of JSON.
import json { Json }
import ./field { Direction, Mode, Move }
import ./refusal { Refusal }

pub type Request =
  | open(Text)
  | close
  | type_key(Char)
  | press(Char)
  | next
  | backspace
  | set_mode(Mode)
  | move_cursor(Move)
  | move_highlight(Direction)
  | select

// Whether the line is one that README.md gives for this request.
spec fn is_line_for(line: [u8], request: Request) -> Bool {
  match request {
    :open(text) => line == "open ".bytes + text.bytes or (line == "open" and text.is_empty())
    :close => line == "close"
    :type_key(key) => line == "type ".bytes + "{key}".bytes or (line == "space" and key == ' ')
    :press(digit) => line == "press ".bytes + "{digit}".bytes
    :next => line == "next"
    :backspace => line == "backspace"
    :set_mode(mode) => line == "mode ".bytes + mode.name.bytes
    :move_cursor(move) => line == move.name
    :move_highlight(direction) => line == direction.name
    :select => line == "select"
  }
}

// Returns none for a line that isn't a command.
pub fn parse_request(line: [u8]) -> Request? {
  claim never panics
  claim if result is some(request) { is_line_for(line, request) }
  claim every request: Request {
    if is_line_for(line, request) { result == request }
  }

  match (try line.utf8()).cut(' ') {
    ("open", text) => :open(text else "")
    ("close", none) => :close
    ("type", some(key)) => {
      [char] = key.char_list() else return none
      :type_key(char)
    }
    ("space", none) => :type_key(' ')
    ("press", some(key)) => {
      [char] = key.char_list() else return none
      :press(char)
    }
    ("next", none) => :next
    ("backspace", none) => :backspace
    ("mode", some(name)) => :set_mode(try Mode.from_name(name))
    ("up", none) => :move_highlight(:up)
    ("down", none) => :move_highlight(:down)
    ("select", none) => :select
    (word, none) => :move_cursor(try Move.from_name(word))
    else => none
  }
}

// The defaults are what an app is told when it has no field open.
pub data Reply is Json {
  error: Text? = none,
  mode: Text = "closed",
  settled: Text = "",
  unfinished: Text = "",
  cursor: Size = 0,          // how many characters of `settled` come before `unfinished`
  matches: List<Text> = [],  // one page of the titles that match
  total: Size = 0,           // how many match in all
  skipped: Size? = none,     // while choosing, how many are on earlier pages
  highlight: Size? = none,   // while choosing, the highlighted one's position in `matches`
  chosen: Text? = none,      // the title that `select` took
}

pub fn Reply.with_error(take self, refusal: Refusal) -> Reply {
  Reply { ..self, error: refusal.name }
}

pub fn Reply.line(self) -> Text {
  claim result.ends_with("\n") and any encoded: Text {
    json.spells(encoded, self) and result.bytes[..result.size - 1] == escaped(encoded).bytes
  }

  "{escaped(json.encode(self))}\n"
}

// JSON allows the line and paragraph separators in a string, but some apps end a line at them.
// Unicode's other line endings are control characters, which no title or field has.
fn escaped(encoded: Str) -> Text {
  encoded.replace("\u{2028}", `\u2028`).replace("\u{2029}", `\u2029`)
}
