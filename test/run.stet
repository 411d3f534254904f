// Checks the built server on real sockets, with large catalogs, many apps and the longest text.
import net
import ./apps { App, Machine, episode, free_port, with_server }

const app_count = 100
const episode_count = 100_000

fn check_many_apps(port: net.Port) {
  var apps = List<App>()
  for _ in 0..app_count { apps.push(App.connect(port)) }
  for i, edit app in apps {
    app.send(["open ㅁㅎㄷㅈ {10_000 + i}", "type ㅎ", "mode choose", "select"])
  }

  for i, edit app in apps {
    if app.last_reply().chosen != "무한도전 {10_000 + i}회" { panic("the wrong title was chosen") }
  }
}

fn check_extremes(port: net.Port, longest: Str) {
  var app = App.connect(port)
  broad = app.ask(["open ㅁ"])
  if broad.total != episode_count or broad.matches.size != 10 { panic("wrong matches for ㅁ") }

  if app.ask(["open {"ㅂ".repeat(500)}", "mode choose", "select"]).settled != longest {
    panic("the longest title wasn't chosen")
  }
}

fn check_number_pad(port: net.Port, longest: Str) {
  var app = App.connect(port)
  if app.ask(["open 무한ㄷ", "press 2", "mode choose", "down"]).total != episode_count {
    panic("wrong matches for a dot")
  }

  // 뷁 is ㅂ, ㅜ, ㅔ, ㄹ and ㄱ. The last press shows ㅠ, which may still become ㅞ.
  pressed = app.ask(["open {"뷁".repeat(499)}", "press 7", "press 3", "press 2", "press 2"])
  if pressed.matches != [longest] { panic("the longest title was lost") }
}

fn check_going_back(port: net.Port, longest: Str) {
  var app = App.connect(port)
  filled = app.ask(["open {longest}", "mode choose", "backspace", "mode cursor", "home", "press 7"])
  if filled.settled != "뷁".repeat(499) or filled.matches != [longest] {
    panic("the longest title was lost on going back to typing")
  }

  // That press filled the field, so the space is refused, and the choice goes on.
  if app.ask(["mode choose", "space", "select"]).chosen != longest {
    panic("a refused key ended the choice")
  }
}

fn check_bar_is_optional(port: net.Port) {
  var app = App.connect(port)
  for (text, total) in [
    (episode("세상 이야기ㅣ", 777), 1),
    ("세상 이야기 777회", 1),
    ("이야기{"뷁".repeat(497)}", 0),
  ] {
    if app.ask(["open {text}"]).total != total { panic("wrong matches for {text}") }
  }

  if app.ask(["close"]).error is not none { panic("the field was lost") }
}

fn main() {
  port = free_port()
  longest = "뷁".repeat(500)
  episodes = List.filled_by(episode_count, i => "무한도전 {i}회")
  with_server([longest] + episodes, port, Machine {}, () => {
    check_many_apps(port)
    check_extremes(port, longest)
    check_number_pad(port, longest)
    check_going_back(port, longest)
  })

  with_bars = List.filled_by(episode_count, i => episode("세상 이야기ㅣ", i))
  with_server(with_bars, port, Machine {}, () => check_bar_is_optional(port))
}
