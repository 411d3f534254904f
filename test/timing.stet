// Times searches on the built server. The checks are in one script so that they don't run side by
// side, and slow each other down.
import net
import settings
import tasks
import ./apps {
  ask, check_new_apps_are_answered, read_reply, repetitive_titles, slow_open, time_last,
  with_server,
}

// ## Titles with a lone vowel

fn episode(name: Str, number: Int) -> Text { "{name}{number}회 우리 동네 사람들의 하루" }

// Each search may take five times as long if the titles have the vowel in place of an ASCII bar.
// The machine may be busy, so this compares the best of up to 50 tries.
fn compare_with_bar(port: net.Port, name: Str, vowel: Char, count: Size, searches: [List<Text>]) {
  with_server(List.filled_by(count, i => episode("{name}|", i)), port, () => {
    with_server(List.filled_by(count, i => episode("{name}{vowel}", i)), port + 1, () => {
      bar_app = net.connect("127.0.0.1", port)
      vowel_app = net.connect("127.0.0.1", port + 1)
      for search in searches {
        with_vowel = search.map(request => request.replace("|", "{vowel}"))
        var bar_time = forever, vowel_time = forever, tries = 0
        while tries < 3 or vowel_time > bar_time * 5 {
          if tries == 50 {
            panic("{with_vowel} took {vowel_time}, and {bar_time} with a bar")
          }

          bar_time = min(bar_time, time_last(bar_app, search))
          vowel_time = min(vowel_time, time_last(vowel_app, with_vowel))
          tries += 1
        }
      }
    })
  })
}

fn check_lone_vowels(port: net.Port) {
  whole = "open {episode("세상 이야기|", 777)}"
  compare_with_bar(port, "세상 이야기", 'ㅣ', 100_000, [[whole], ["open 이야기{"뷁".repeat(497)}"]])
}

// Whichever vowel it is, a lone one can be taken for that of the syllable before it, as in 규ㅠ.
fn check_every_vowel(port: net.Port) {
  for i, vowel in "ㅏㅐㅑㅒㅓㅔㅕㅖㅗㅘㅙㅚㅛㅜㅝㅞㅟㅠㅡㅢㅣ".char_list() {
    name = "세상 이야{Char.of(u32(0xac00 + 28 * i)) else panic("not a syllable")}"
    long = "open {name}|7{"뷁".repeat(400)}"
    searches: List<List<Text>> = [
      [long],
      [long, "press 4"],
      [long, "mode cursor", "home"],
      [long, "mode cursor", "left"],
    ]
    compare_with_bar(port, name, vowel, 5000, searches)
  }
}

fn check_bar_is_optional(port: net.Port) {
  with_server(List.filled_by(100_000, i => episode("세상 이야기ㅣ", i)), port, () => {
    app = net.connect("127.0.0.1", port)
    for (text, total) in [
      (episode("세상 이야기ㅣ", 777), 1),
      ("세상 이야기 777회", 1),
      ("이야기{"뷁".repeat(497)}", 0),
    ] {
      if ask(app, "open {text}").total != total { panic("wrong matches for {text}") }
    }

    if ask(app, "close").error is not none { panic("the field was lost") }
  })
}

// ## Slow searches

// Every request searches, even one that's refused or isn't a command.
fn check_every_request(port: net.Port) {
  with_server(repetitive_titles(150), port, () => {
    slow = net.connect("127.0.0.1", port)
    other = net.connect("127.0.0.1", port)
    for request in [
      slow_open,
      "type ㄱ",
      "press 4",
      "next",
      "backspace",
      "space",
      "left",
      "mode choose",
      "down",
      "select",
      "mode cursor",
      "home",
      "close",
      slow_open,
      "hello",
    ] {
      began = Clock.monotonic()
      slow.add("{request}\n".bytes)
      _ = tasks.sleep(10ms)
      wait = time_last(other, ["open"])
      _ = read_reply(slow)
      if wait > (Clock.monotonic() - began) / 2 { panic("an app waited {wait} for {request}") }
    }
  })
}

// The server is stopped while these are still searching.
fn check_many_slow_searches(port: net.Port) {
  with_server(repetitive_titles(1000), port, () => {
    var apps = List<net.Conn>()
    for _ in 0..16 { apps.push(net.connect("127.0.0.1", port)) }
    for app in apps { app.add("{slow_open}\n".bytes) }
    check_new_apps_are_answered(port)
  })
}

fn main() {
  port = settings.port("PORT") else panic("PORT isn't set")
  check_every_vowel(port)
  check_lone_vowels(port)
  check_bar_is_optional(port)
  check_every_request(port)
  check_many_slow_searches(port)
}
