// Fills the built server with apps, by giving it few file descriptors. The next app is told that
// it's busy, the others keep their fields, and there's room again once one of them leaves.
import exec
import io
import net
import settings
import tasks
import unix

const max_files = 128

const busy = `{"error":"busy","mode":"closed","settled":"","unfinished":"","cursor":0,`
  + `"matches":[],"total":0}`

fn ask(app: net.Conn, request: Str) -> Text {
  app.add("{request}\n".bytes)
  var received = List<u8>()
  while not received.has('\n') { received.extend(app.next() else panic("the server hung up")) }
  received.utf8_lossy().trim()
}

// Returns an app that has opened a field with this text, or none if the server was busy.
fn join(port: net.Port, text: Str) -> net.Conn? {
  app = net.connect("127.0.0.1", port)
  reply = ask(app, "open {text}")
  if reply == busy {
    if app.next() is not none { panic("the connection stayed open after `busy`") }
    return none
  }

  if not reply.starts_with("\{\"mode\":\"hangul\",\"settled\":\"{text}\"") { panic("got {reply}") }
  app
}

fn check_full_server(port: net.Port) {
  var apps = List<net.Conn>()
  while join(port, "{apps.size}") is some(app) {
    apps.push(app)
    if apps.size == max_files { panic("the server was never busy") }
  }

  if apps.size < max_files / 2 { panic("the server was busy with only {apps.size} apps") }
  for i, app in apps {
    if not ask(app, "type ㄱ").contains("\"settled\":\"{i}\",\"unfinished\":\"ㄱ\"") {
      panic("app {i} lost its field")
    }
  }

  // The server may see the next app arrive before it sees this one leave.
  _ = apps.pop()
  for _ in 0..100 {
    if join(port, "가") is not none { return }
    _ = tasks.sleep(100ms)
  }

  panic("the server was still busy after an app left")
}

fn main() {
  program = Env.get("PROGRAM") else panic("PROGRAM isn't set")
  port = settings.port("PORT") else panic("PORT isn't set")
  io.save("titles.txt", "무한도전\n")

  // Each core takes descriptors of its own, so one core gives the same room on any machine.
  command = exec.any_program(program, ["--listen", "127.0.0.1:{port}", "--catalog", "titles.txt"])
  start = exec.Start {
    output: :pipe,
    error: :inherit,
    limits: [exec.ResourceLimit { resource: :files, soft: max_files, hard: max_files }],
    cpus: [Process.cpus()[0]],
  }

  :started(server) = exec.start(command, start) else panic("the server didn't start")
  if Exec.stream(server, :output)?.next() is none { panic("the server didn't start") }

  check_full_server(port)
  if exec.stop(server, :term, 10s) is not :exited(0) { panic("the server didn't stop cleanly") }
}
