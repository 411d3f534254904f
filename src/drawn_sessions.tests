// Sessions whose requests are drawn at random.
import random
import ./catalog { Catalog }
import ./helpers { App, sample }
import ./plain_field { PlainField }
import ./protocol { Reply }

const type_commands: List<Text> = "ㄱㄹㅅㅂㅎㄸㅏㅗㅣㅡ1a".char_list().map(key => "type {key}") + [
  "space", "backspace", "left", "right", "home", "end", "down",
  "mode hangul", "mode hangul", "mode hangul", "mode latin", "mode cursor", "mode choose",
]

test "a long session agrees with the plain version after every request" (seed: u64) {
  catalog = Catalog.parse("가\n갈고리\n1a")
  var app = App(catalog), plain = PlainField(), rng = random.new(seed)
  for _ in 0..200 {
    line = rng.choice(type_commands) else panic("no commands")
    reply = app.ask(line)
    expect plain.run(line) == (reply.error is none)
    plain.expect_typed_text(reply)
  }
}

const pad_commands: List<Text> = "01112222334444556789".char_list().map(key => "press {key}") + [
  "next", "next", "backspace", "backspace", "backspace", "type ㄱ", "type ㅏ", "type a", "left",
  "down", "mode hangul", "mode hangul", "mode latin", "mode cursor", "mode choose",
]

// The fields are short, so that they have matches. The titles have lone vowels too.
test "sessions on the number pad agree with the plain version after every request" (seed: u64) {
  set_time_limit(120s)
  var rng = random.new(seed)
  pieces = "가거고구규궈궤기그각간까코나너누안ㄱㅋㅏㅓㅠㅣㅣㅡㅢㆍabcgi2".char_list()
  titles = List.filled_by(60, i => {
    Text.from_chars(List.filled_by(1 + i % 5, _ => rng.choice(pieces) else panic("no pieces")))
  })

  catalog = Catalog.parse(titles.join("\n"))
  for _ in 0..12 {
    text = rng.choice(["", "", "ㄱ", "가", "ㅏ", "ㄴ가"]) else panic("no texts")
    var app = App(catalog, text)
    var plain = PlainField(text)
    var lines: List<Text> = if rng.below(2) == 0 {
      ["mode cursor", "home", "mode hangul"]
    } else {
      []
    }

    for _ in 0..10 {
      lines.push(rng.choice(pad_commands) else panic("no commands"))
    }

    for line in lines {
      reply = app.ask(line)
      expect plain.run(line) == (reply.error is none)
      plain.expect_reply(reply, catalog)
    }
  }
}

test "no reply depends on whether the viewer paused while dots were showing" (seed: u64) {
  catalog = sample()
  var rng = random.new(seed), steady = App(catalog), pausing = App(catalog)
  for _ in 0..60 {
    line = rng.choice(pad_commands) else panic("no commands")
    reply = steady.ask(line)
    expect pausing.ask(line) == reply
    if reply.unfinished.ends_with("ㆍ") {
      expect pausing.ask("next") == Reply { ..reply, error: none }
    }
  }
}
