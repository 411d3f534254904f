// Fills the built server with apps, by giving it few file descriptors. The next app is told that
// it's busy, the others keep their fields, and there's room again once one of them leaves.
import net
import tasks
import ./apps { App, Machine, free_port, with_server }

const max_files = 128

const busy = `{"error":"busy","mode":"closed","settled":"","unfinished":"","cursor":0,`
  + `"matches":[],"total":0}`

// Returns an app that has opened a field with this text, or none if the server was busy.
fn join(port: net.Port, text: Str) -> App? {
  var app = App.connect(port)
  app.send(["open {text}"])
  reply = app.last_line()
  if reply == busy {
    if not app.is_hung_up_on() { panic("the connection stayed open after `busy`") }
    return none
  }

  if not reply.starts_with("\{\"mode\":\"hangul\",\"settled\":\"{text}\"") { panic("got {reply}") }
  app
}

fn check_full_server(port: net.Port) {
  var apps = List<App>()
  while join(port, "{apps.size}") is some(app) {
    apps.push(app)
    if apps.size == max_files { panic("the server was never busy") }
  }

  if apps.size < max_files / 2 { panic("the server was busy with only {apps.size} apps") }
  for i, edit app in apps {
    app.send(["type ㄱ"])
    if not app.last_line().contains("\"settled\":\"{i}\",\"unfinished\":\"ㄱ\"") {
      panic("app {i} lost its field")
    }
  }

  // The server may see the next app arrive before it sees this one leave.
  _ = apps.pop()
  for _ in 0..100 {
    if join(port, "가") is not none { return }
    _ = tasks.sleep(100ms)
  }

  panic("the server was still busy after an app left")
}

fn main() {
  // Each core takes descriptors of its own, so one core gives the same room on any machine.
  machine = Machine { has_one_core: true, max_files }
  port = free_port()
  with_server(["무한도전"], port, machine, () => check_full_server(port))
}
