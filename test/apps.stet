// What the scripts share: running the built server, and being an app that talks to it. Each script
// starts in an empty folder, with the program's path in PROGRAM and a free port in PORT.
import exec
import io
import json
import net
import settings
import tasks
import unix

// ## The server

pub fn free_port() -> net.Port { settings.port("PORT") else panic("PORT isn't set") }

// What the server may use of the machine.
pub data Machine { has_one_core: Bool = false, max_files: Size? = none }

// Every app then shares that core with the others.
pub const one_core = Machine { has_one_core: true }

// Starts the server with these titles, runs the check, and expects the server to stop cleanly.
pub fn with_server<E>(titles: [Text], port: net.Port, machine: Machine, check: fn() fails E) {
  program = Env.get("PROGRAM") else panic("PROGRAM isn't set")
  io.save("titles.txt", titles.join("\n"))
  command = exec.any_program(program, ["--listen", "127.0.0.1:{port}", "--catalog", "titles.txt"])
  var start = exec.Start { output: :pipe, error: :inherit }
  if machine.has_one_core { start.cpus = [Process.cpus()[0]] }
  if machine.max_files is some(count) {
    start.limits = [exec.ResourceLimit { resource: :files, soft: count, hard: count }]
  }

  :started(server) = exec.start(command, start) else panic("the server didn't start")
  if Exec.stream(server, :output)?.next() is none { panic("the server didn't start") }

  check()
  if exec.stop(server, :term, 10s) is not :exited(0) { panic("the server didn't stop cleanly") }
}

// ## Apps

pub data Reply is json.Json {
  error: Text?,
  settled: Text,
  matches: List<Text>,
  total: Int,
  chosen: Text?,
}

pub type App { connection: net.Conn, unanswered: Size = 0 }

pub fn App.connect(port: net.Port) -> App { App { connection: net.connect("127.0.0.1", port) } }

// Sends the requests all at once, and doesn't wait for their replies.
pub fn App.send(edit self, requests: [Text]) {
  @connection.add("{requests.join("\n")}\n".bytes)
  @unanswered += requests.size
}

// Waits until every request has its reply, and returns the last as it was written.
pub fn App.last_line(edit self) -> Text {
  var received = List<u8>()
  while received.count(byte => byte == '\n') < @unanswered {
    received.extend(@connection.next() else panic("the server hung up"))
  }

  lines = received.utf8_lossy().lines().map(line => "{line}")
  if lines.size != @unanswered { panic("{@unanswered} requests got {lines.size} replies") }
  @unanswered = 0
  lines[lines.size - 1]
}

pub fn App.last_reply(edit self) -> Reply { json.decode<Reply>(@last_line()) }

// Returns the last request's reply.
pub fn App.ask(edit self, requests: [Text]) -> Reply {
  @send(requests)
  @last_reply()
}

// Returns how long the last request takes.
pub fn App.time_last(edit self, requests: [Text]) -> Duration {
  for request in requests[..requests.size - 1] { _ = @ask([request]) }
  began = Clock.monotonic()
  _ = @ask(requests.last_items(1))
  Clock.monotonic() - began
}

// Waits for the server to close the connection, or to send something more.
pub fn App.is_hung_up_on(self) -> Bool { @connection.next() is none }

// ## Titles

// The name ends in a bar, or in a lone vowel that stands for one.
pub fn episode(name: Str, number: Int) -> Text { "{name}{number}회 우리 동네 사람들의 하루" }

// The slow text nearly matches each of these titles from half of its characters.
pub fn repetitive_titles(count: Size) -> List<Text> {
  List.filled_by(count, i => "{"뷁".repeat(494)}{i}")
}

pub const slow_open = "open {"뷁".repeat(247)}ㅋ"

pub fn check_new_apps_are_answered(port: net.Port) {
  for _ in 0..12 {
    _ = tasks.sleep(100ms)
    wait = App.connect(port).time_last(["open"])
    if wait > 1s { panic("an app waited {wait} for another's search") }
  }
}
