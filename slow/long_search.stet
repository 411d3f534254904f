// Checks a search that takes longer than the listener lets a connection compute without a pause.
// Run it in an empty folder, with the program's path in PROGRAM and a free port in PORT.
import net
import settings
import ../test/apps {
  check_new_apps_are_answered, read_reply, repetitive_titles, slow_open, with_server,
}

fn main() {
  port = settings.port("PORT") else panic("PORT isn't set")
  with_server(repetitive_titles(10_000), port, () => {
    app = net.connect("127.0.0.1", port)
    app.add("{slow_open}\n".bytes)
    check_new_apps_are_answered(port)
    if read_reply(app).total != 0 { panic("wrong matches for the slow search") }
  })
}
