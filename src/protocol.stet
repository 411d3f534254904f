// What goes over the wire: a request is a line of text, and a reply is a line of JSON.
import json { Json }
import ./field { Direction, Mode, Move }
import ./refusal { Refusal }

pub type Request =
  | open(Text)
  | close
  | type_key(Char)
  | backspace
  | set_mode(Mode)
  | move_cursor(Move)
  | move_highlight(Direction)
  | select

// Returns none for a line that isn't a command.
pub fn parse_request(line: [u8]) -> Request? {
  match (try line.utf8()).cut(' ') {
    ("open", text) => :open(text else "")
    ("close", none) => :close
    ("type", some(key)) => {
      [char] = key.char_list() else return none
      :type_key(char)
    }
    ("space", none) => :type_key(' ')
    ("backspace", none) => :backspace
    ("mode", some(name)) => :set_mode(try Mode.from_name(name))
    ("up", none) => :move_highlight(:up)
    ("down", none) => :move_highlight(:down)
    ("select", none) => :select
    (word, none) => :move_cursor(try Move.from_name(word))
    else => none
  }
}

// The defaults are what an app is told when it has no field open.
pub data Reply is Json {
  error: Text? = none,
  mode: Text = "closed",
  settled: Text = "",
  unfinished: Text = "",
  cursor: Size = 0,          // how many characters of `settled` come before `unfinished`
  matches: List<Text> = [],  // one page of the titles that match
  total: Size = 0,           // how many match in all
  skipped: Size? = none,     // while choosing, how many are on earlier pages
  highlight: Size? = none,   // while choosing, the highlighted one's position in `matches`
  chosen: Text? = none,      // the title that `select` took
}

pub fn Reply.with_error(take self, refusal: Refusal) -> Reply {
  Reply { ..self, error: refusal.name }
}

pub fn Reply.line(self) -> Text { "{json.encode(self)}\n" }
