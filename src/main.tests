// These tests run the real main on a simulated network and clock.
import json
import tasks
import server/scenarios { checkpoint, send_sigterm, wait, write_bytes }
import ./protocol { Reply }

const titles = "무한도전\n무사\n정도전\n런닝맨\n"

fn with_server(catalog: Str = titles, scenario: fn()) {
  scenarios.run(
    main,
    settings: ["--listen", "127.0.0.1:8090", "--catalog", "titles.txt"],
    files: [("titles.txt", catalog)],
    scenario,
  )
}

// Sends requests on the named connection, which stays open, and returns the last one's reply.
fn ask(connection: Str, requests: [Str]) -> Reply {
  lines = write_bytes(connection, "{requests.join("\n")}\n", 1s).bytes().utf8_lossy()
  replies = lines.lines()
  expect replies.size == requests.size
  json.decode<Reply>(replies[replies.size - 1])
}

test "a field is opened and closed" with scenarios {
  with_server(() => {
    expect ask("tv", ["close"]).error == "not_open"
    expect ask("tv", ["open 무한 도전\r"]).settled == "무한 도전"
    expect ask("tv", ["close"]).settled == "무한 도전"
    expect ask("tv", ["close"]).error == "not_open"
    expect ask("tv", ["open 가", "open"]).settled == ""
  })
}

test "letters become syllables, and closing the field settles the last" with scenarios {
  with_server(() => {
    expect ask("tv", ["type ㅁ"]).error == "not_open"
    expect ask("tv", ["open", "type ㅁ", "type ㅜ", "type ㅎ"]).unfinished == "뭏"

    moved = ask("tv", ["type ㅏ"])
    expect moved.settled == "무" and moved.unfinished == "하"
    expect ask("tv", ["backspace"]).unfinished == "ㅎ"

    refused = ask("tv", ["type 漢"])
    expect refused.error == "bad_key" and refused.settled == "무" and refused.unfinished == "ㅎ"

    closed = ask("tv", ["space", "type ㄱ", "close"])
    expect closed.settled == "무ㅎ ㄱ" and closed.unfinished == ""
  })
}

test "the number pad types, and only a request that's carried out closes its letter"
    with scenarios {
  with_server(() => {
    for line in ["press 4", "press *", "next"] { expect ask("tv", [line]).error == "not_open" }
    expect ask("tv", ["open 1", "press 4", "press 2"]).unfinished == "ㄱㆍ"
    for line in ["press *", "press ４", "press  ", "type a"] {
      expect ask("tv", [line]).error == "bad_key"
    }

    for line in ["left", "down", "select"] { expect ask("tv", [line]).error == "wrong_mode" }
    expect ask("tv", ["open a\tb"]).error == "bad_text"

    open = ask("tv", ["mode hangul", "press 1", "press 5", "press 1"])
    expect open.settled == "1" and open.unfinished == "거니" and open.cursor == 1

    closed = ask("tv", ["next"])
    expect closed.settled == "1거" and closed.unfinished == "니" and closed.cursor == 2
    for mode in ["cursor", "choose"] {
      expect ask("tv", ["mode {mode}", "press *"]).error == "bad_key"
      expect ask("tv", ["next"]).error == "wrong_mode"
      expect ask("tv", ["press 4"]).mode == "hangul"
    }

    expect ask("tv", ["mode hangul", "press 2", "close"]).settled == "1거니ㄱㄱㆍ"
  })
}

test "a reply says which mode the field is in, and where its cursor is" with scenarios {
  with_server(() => {
    latin = ask("tv", ["open", "type ㅅ", "type ㅛ", "mode latin", "type T", "type V"])
    expect latin.mode == "latin" and latin.settled == "쇼TV" and latin.cursor == 3
    expect ask("tv", ["left"]).error == "wrong_mode"

    middle = ask("tv", ["mode cursor", "home", "right", "mode hangul", "type ㅋ"])
    expect middle.settled == "쇼TV" and middle.unfinished == "ㅋ" and middle.cursor == 1

    closed = ask("tv", ["close"])
    expect closed.mode == "closed" and closed.settled == "쇼ㅋTV"
  })
}

test "every reply has the matches, even a refusal" with scenarios {
  with_server(() => {
    expect ask("tv", ["open"]).total == 4
    expect ask("tv", ["type ㅁ"]).matches == ["무사", "무한도전", "런닝맨"]
    expect ask("tv", ["type ㅜ", "type ㅎ"]).matches == ["무한도전"]
    expect ask("tv", ["left"]).matches == ["무한도전"]
    expect ask("tv", ["open", "type ㄷ", "type ㅈ"]).matches == ["정도전", "무한도전"]
    expect write_bytes("tv", "type ㅋ\n", 1s).bytes().utf8_lossy()
      == `{"mode":"hangul","settled":"ㄷㅈ","unfinished":"ㅋ","cursor":2,"matches":[],"total":0}`
        + "\n"
  })
}

test "a title is chosen by its initials" with scenarios {
  with_server(() => {
    choosing =
      ask("tv", ["open", "type ㄷ", "type ㅈ", "mode choose", "down", "down", "up", "down"])
    expect choosing.settled == "ㄷㅈ" and choosing.highlight == 1

    chosen = ask("tv", ["select"])
    expect chosen.chosen == "무한도전" and chosen.settled == "무한도전"
    expect chosen.mode == "hangul" and chosen.cursor == 4 and chosen.highlight is none
  })
}

// The other tests read replies by the server's own type, so they wouldn't see a member renamed.
test "replies are written exactly as README.md shows them" with scenarios {
  with_server(() => {
    requests = ["open 무", "type ㅎ", "mode choose", "select", `open "\`, "close", "close"]
    written = write_bytes("tv", "{requests.join("\n")}\n", 1s).bytes().utf8_lossy()
    everything = `"matches":["무사","정도전","런닝맨","무한도전"],"total":4}`
    expect written.lines() == [
      `{"mode":"hangul","settled":"무","unfinished":"","cursor":1,"matches":["무사","무한도전"],"total":2}`,
      `{"mode":"hangul","settled":"무","unfinished":"ㅎ","cursor":1,"matches":["무한도전"],"total":1}`,
      `{"mode":"choose","settled":"무ㅎ","unfinished":"","cursor":2,"matches":["무한도전"],"total":1,`
        + `"skipped":0,"highlight":0}`,
      `{"mode":"hangul","settled":"무한도전","unfinished":"","cursor":4,"matches":["무한도전"],"total":1,`
        + `"chosen":"무한도전"}`,
      `{"mode":"hangul","settled":"\"\\","unfinished":"","cursor":2,` + everything,
      `{"mode":"closed","settled":"\"\\","unfinished":"","cursor":2,` + everything,
      `{"error":"not_open","mode":"closed","settled":"","unfinished":"","cursor":0,"matches":[],`
        + `"total":0}`,
    ]
  })
}

test "line and paragraph separators are escaped wherever they are in a reply" with scenarios {
  with_server("가\u{2028}나", () => {
    written = write_bytes("tv", "open 가\u{2029}\nmode choose\nselect\n", 1s).bytes().utf8_lossy()
    listed = `"matches":["가\u2028나"],"total":1`
    expect written.lines() == [
      `{"mode":"hangul","settled":"가\u2029","unfinished":"","cursor":2,` + listed + "}",
      `{"mode":"choose","settled":"가\u2029","unfinished":"","cursor":2,`
        + listed
        + `,"skipped":0,"highlight":0}`,
      `{"mode":"hangul","settled":"가\u2028나","unfinished":"","cursor":3,`
        + listed
        + `,"chosen":"가\u2028나"}`,
    ]
  })
}

test "apps that type at the same time each have their own field" with scenarios {
  with_server(() => {
    keys = ["ㄱ", "ㄴ", "ㄷ"]
    typed = simulate(only: [], () => tasks.map_index(3, i => {
      _ = ask("tv-{i}", ["open", "type {keys[i]}"])
      ask("tv-{i}", ["type ㅏ"]).unfinished
    }))

    expect typed == ["가", "나", "다"]
  })
}

// A search takes no time here, so this counts the server's writes instead of timing them.
test "a reply doesn't wait for the keys that are queued behind it" with scenarios {
  with_server(() => {
    _ = ask("tv", ["open", "mode choose", "down", "down", "down"])
    expect Net.write.calls.count(call => call.args.bytes.starts_with(`{"mode"`)) == 5
  })
}

test "a field's first text is composed, or refused if it's unfit" with scenarios {
  with_server(() => {
    decomposed = "\u{1112}\u{1161}\u{11ab}"
    expect ask("tv", ["open {decomposed.repeat(500)}"]).settled == "한".repeat(500)

    too_long = ask("tv", ["open 가", "open {"a".repeat(501)}"])
    expect too_long.error == "field_full" and too_long.settled == "가"
    expect ask("tv", ["open a\tb"]).error == "bad_text"
  })
}

test "a connection can begin with text that looks like an HTTP request" with scenarios {
  text = each("배우는 HTTP/1.1", "Learn HTTP/2", "/ HTTP/1.0")
  with_server(() => { expect ask("tv", ["open {text}"]).settled == text })
}

test "a web page's request is refused, and the commands in its body aren't carried out"
    with scenarios {
  method = each("GET", "POST", "OPTIONS")
  with_server(() => {
    written = write_bytes("page", "{method} / HTTP/1.1\r\nHost: tv\r\n\r\nopen 가\n", 1s)
    expect json.decode<Reply>(written.bytes()) == Reply { error: "bad_request" }
    expect written.is_closed()
  })
}

test "a line that isn't a command gets the field once more, and a close" with scenarios {
  line = each(
    concat(["hello"]),
    concat(["type ㄱㅏ"]),
    concat(["press"]),
    concat(["press 12"]),
    concat(["next 1"]),
    concat(["mode greek"]),
    concat(["close now"]),
    [],
    [0xff],
    List.filled(9000, u8('a')),
  )
  with_server(() => {
    _ = ask("tv", ["open 가"])
    written = write_bytes("tv", concat([line, "\nclose\n"]), 1s)
    reply = json.decode<Reply>(written.bytes())
    expect reply.error == "bad_request" and reply.settled == "가"
    expect written.is_closed()
  })
}

test "a line may have 8,192 bytes before its ending, and no more" with scenarios {
  ending = each("", "\r")
  with_server(() => {
    expect ask("tv", ["open {"a".repeat(8187)}{ending}"]).error == "field_full"
    expect ask("tv", ["open {"a".repeat(8188)}{ending}"]).error == "bad_request"
  })
}

test "a line may pause inside a letter, but not for a minute" with scenarios {
  with_server(() => {
    line = "open 가\n".bytes
    _ = write_bytes("tv", line[..6], 1s)
    wait(55s)
    expect json.decode<Reply>(write_bytes("tv", line[6..], 1s).bytes()).settled == "가"

    _ = write_bytes("tv", line[..6], 1s)
    wait(61s)
    expect write_bytes("tv", "", 1s).is_closed()
  })
}

test "a field outlasts a long pause, but not half an hour" with scenarios {
  with_server(() => {
    _ = ask("tv", ["open 가"])
    wait(29m)
    expect ask("tv", ["close"]).settled == "가"
    wait(31m)
    expect write_bytes("tv", "", 1s).is_closed()
  })
}

test "a shutdown doesn't wait for an idle app" with scenarios {
  with_server(() => {
    _ = ask("tv", ["open"])
    since = checkpoint()
    send_sigterm()
    expect since.exit_codes() == [0]
    expect checkpoint().at - since.at < 1000
  })
}
