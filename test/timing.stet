// Times searches on the built server. The checks are in one script so that they don't run side by
// side, and slow each other down.
import net
import tasks
import ./apps {
  App, check_new_apps_are_answered, episode, free_port, one_core, repetitive_titles, slow_open,
  with_server,
}

// ## Titles with a lone vowel

// Each search may take five times as long if the titles have the vowel in place of an ASCII bar.
// The machine may be busy, so this compares the best of up to 50 tries.
fn compare_with_bar(port: net.Port, name: Str, vowel: Char, count: Size, searches: [List<Text>]) {
  bar_titles = List.filled_by(count, i => episode("{name}|", i))
  vowel_titles = List.filled_by(count, i => episode("{name}{vowel}", i))
  vowel_port = port + 1  // `stet test` leaves each script a few ports after its PORT.
  with_server(bar_titles, port, one_core, () => {
    with_server(vowel_titles, vowel_port, one_core, () => {
      var bar_app = App.connect(port), vowel_app = App.connect(vowel_port)
      for search in searches {
        with_vowel = search.map(request => request.replace("|", "{vowel}"))
        var bar_time = forever, vowel_time = forever, tries = 0
        while tries < 3 or vowel_time > bar_time * 5 {
          if tries == 50 {
            panic("{with_vowel} took {vowel_time}, and {bar_time} with a bar")
          }

          bar_time = min(bar_time, bar_app.time_last(search))
          vowel_time = min(vowel_time, vowel_app.time_last(with_vowel))
          tries += 1
        }
      }
    })
  })
}

// The vowel that titles really use for a bar is ㅣ, so that one is tried at full size.
fn check_bar_in_large_catalog(port: net.Port) {
  whole = "open {episode("세상 이야기|", 777)}"
  compare_with_bar(port, "세상 이야기", 'ㅣ', 100_000, [[whole], ["open 이야기{"뷁".repeat(497)}"]])
}

// Whichever vowel it is, a lone one can be taken for that of the syllable before it, as in 규ㅠ.
fn check_every_vowel(port: net.Port) {
  for i, vowel in "ㅏㅐㅑㅒㅓㅔㅕㅖㅗㅘㅙㅚㅛㅜㅝㅞㅟㅠㅡㅢㅣ".char_list() {
    name = "세상 이야{Char.of(u32(0xac00 + 28 * i)) else panic("not a syllable")}"
    long = "open {name}|7{"뷁".repeat(400)}"
    searches: List<List<Text>> = [
      [long],
      [long, "press 4"],
      [long, "mode cursor", "home"],
      [long, "mode cursor", "left"],
    ]
    compare_with_bar(port, name, vowel, 5000, searches)
  }
}

// ## Slow searches

// Every request searches, even one that's refused or isn't a command.
fn check_every_request(port: net.Port) {
  with_server(repetitive_titles(150), port, one_core, () => {
    var slow = App.connect(port)
    var other = App.connect(port)
    for request in [
      slow_open,
      "type ㄱ",
      "press 4",
      "next",
      "backspace",
      "space",
      "left",
      "mode choose",
      "down",
      "select",
      "mode cursor",
      "home",
      "close",
      slow_open,
      "hello",
    ] {
      began = Clock.monotonic()
      slow.send([request])
      _ = tasks.sleep(10ms)
      wait = other.time_last(["open"])
      _ = slow.last_reply()
      if wait > (Clock.monotonic() - began) / 2 { panic("an app waited {wait} for {request}") }
    }
  })
}

// The server is stopped while these are still searching.
fn check_many_slow_searches(port: net.Port) {
  with_server(repetitive_titles(1000), port, one_core, () => {
    var apps = List<App>()
    for _ in 0..16 { apps.push(App.connect(port)) }
    for edit app in apps { app.send([slow_open]) }
    check_new_apps_are_answered(port)
  })
}

fn main() {
  port = free_port()
  check_every_vowel(port)
  check_bar_in_large_catalog(port)
  check_every_request(port)
  check_many_slow_searches(port)
}
