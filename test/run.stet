// Checks the built server on real sockets, with a large catalog, many apps and the longest text. It
// runs in an empty folder, with the program's path in PROGRAM and a free port in PORT.
import exec
import io
import json
import net
import settings

const app_count = 100
const episode_count = 100_000

data Reply is json.Json { settled: Text, matches: List<Text>, total: Int, chosen: Text? }

// Reads the replies to `count` requests, and returns the last.
fn last_reply(app: net.Conn, count: Int) -> Reply {
  var received = List<u8>()
  while received.count(byte => byte == '\n') < count {
    received.extend(app.next() else panic("the server hung up"))
  }

  json.decode<Reply>(received.utf8_lossy().lines()[count - 1])
}

fn check_many_apps(port: net.Port) {
  var apps = List<net.Conn>()
  for _ in 0..app_count { apps.push(net.connect("127.0.0.1", port)) }
  for i, app in apps {
    app.add("open ㅁㅎㄷㅈ {10_000 + i}\ntype ㅎ\nmode choose\nselect\n".bytes)
  }

  for i, app in apps {
    if last_reply(app, 4).chosen != "무한도전 {10_000 + i}회" {
      panic("the wrong title was chosen")
    }
  }
}

fn check_extremes(port: net.Port, longest: Str) {
  app = net.connect("127.0.0.1", port)
  app.add("open ㅁ\n".bytes)
  broad = last_reply(app, 1)
  if broad.total != episode_count or broad.matches.size != 10 { panic("wrong matches for ㅁ") }

  app.add("open {"ㅂ".repeat(500)}\nmode choose\nselect\n".bytes)
  if last_reply(app, 3).settled != longest { panic("the longest title wasn't chosen") }
}

fn check_number_pad(port: net.Port, longest: Str) {
  app = net.connect("127.0.0.1", port)
  app.add("open 무한ㄷ\npress 2\nmode choose\ndown\n".bytes)
  if last_reply(app, 4).total != episode_count { panic("wrong matches for a dot") }

  // 뷁 is ㅂ, ㅜ, ㅔ, ㄹ and ㄱ. The last press shows ㅠ, which may still become ㅞ.
  app.add("open {"뷁".repeat(499)}\npress 7\npress 3\npress 2\npress 2\n".bytes)
  if last_reply(app, 5).matches != [longest] { panic("the longest title was lost") }
}

fn check_going_back(port: net.Port, longest: Str) {
  app = net.connect("127.0.0.1", port)
  app.add("open {longest}\nmode choose\nbackspace\nmode cursor\nhome\npress 7\n".bytes)
  filled = last_reply(app, 6)
  if filled.settled != "뷁".repeat(499) or filled.matches != [longest] {
    panic("the longest title was lost on going back to typing")
  }

  // That press filled the field, so the space is refused, and the choice goes on.
  app.add("mode choose\nspace\nselect\n".bytes)
  if last_reply(app, 3).chosen != longest { panic("a refused key ended the choice") }
}

fn main() {
  program = Env.get("PROGRAM") else panic("PROGRAM isn't set")
  port = settings.port("PORT") else panic("PORT isn't set")
  longest = "뷁".repeat(500)
  episodes = List.filled_by(episode_count, i => "무한도전 {i}회")
  io.save("titles.txt", "{longest}\n{episodes.join("\n")}")

  command = exec.any_program(program, ["--listen", "127.0.0.1:{port}", "--catalog", "titles.txt"])
  :started(server) = exec.start(command, exec.Start { output: :pipe, error: :inherit })
    else panic("the server didn't start")
  if Exec.stream(server, :output)?.next() is none { panic("the server didn't start") }

  check_many_apps(port)
  check_extremes(port, longest)
  check_number_pad(port, longest)
  check_going_back(port, longest)
  if exec.stop(server, :term, 10s) is not :exited(0) { panic("the server didn't stop cleanly") }
}
