// What the scripts that time the built server share.
import exec
import io
import json
import net
import tasks
import unix

pub data Reply is json.Json { error: Text?, mode: Text, total: Int }

pub fn read_reply(app: net.Conn) -> Reply {
  var received = List<u8>()
  while not received.has('\n') { received.extend(app.next() else panic("the server hung up")) }
  json.decode<Reply>(received)
}

pub fn ask(app: net.Conn, request: Str) -> Reply {
  app.add("{request}\n".bytes)
  read_reply(app)
}

// Returns how long the last request takes.
pub fn time_last(app: net.Conn, requests: [Text]) -> Duration {
  for request in requests[..requests.size - 1] { _ = ask(app, request) }
  began = Clock.monotonic()
  _ = ask(app, requests[requests.size - 1])
  Clock.monotonic() - began
}

// It has one core, so that every app shares it with the others.
pub fn with_server<E>(titles: [Text], port: net.Port, check: fn() fails E) {
  program = Env.get("PROGRAM") else panic("PROGRAM isn't set")
  io.save("titles.txt", titles.join("\n"))
  command = exec.any_program(program, ["--listen", "127.0.0.1:{port}", "--catalog", "titles.txt"])
  start = exec.Start { output: :pipe, error: :inherit, cpus: [Process.cpus()[0]] }
  :started(server) = exec.start(command, start) else panic("the server didn't start")
  if Exec.stream(server, :output)?.next() is none { panic("the server didn't start") }

  check()
  if exec.stop(server, :term, 10s) is not :exited(0) { panic("the server didn't stop cleanly") }
}

// The slow text nearly matches each of these titles from half of its characters.
pub fn repetitive_titles(count: Size) -> List<Text> {
  List.filled_by(count, i => "{"뷁".repeat(494)}{i}")
}

pub const slow_open = "open {"뷁".repeat(247)}ㅋ"

pub fn check_new_apps_are_answered(port: net.Port) {
  for _ in 0..12 {
    _ = tasks.sleep(100ms)
    wait = time_last(net.connect("127.0.0.1", port), ["open"])
    if wait > 1s { panic("an app waited {wait} for another's search") }
  }
}
