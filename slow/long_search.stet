// Checks a search that takes longer than the listener lets a connection compute without a pause.
// Run it in an empty folder, with the program's path in PROGRAM and a free port in PORT.
import ../test/apps {
  App, check_new_apps_are_answered, free_port, one_core, repetitive_titles, slow_open, with_server,
}

fn main() {
  port = free_port()
  with_server(repetitive_titles(10_000), port, one_core, () => {
    var app = App.connect(port)
    app.send([slow_open])
    check_new_apps_are_answered(port)
    if app.last_reply().total != 0 { panic("wrong matches for the slow search") }
  })
}
