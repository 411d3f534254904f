// korean-entry --listen HOST:PORT --catalog FILE
//
// Turns a television remote's keys into Korean text, and suggests program titles. README.md
// describes the protocol.

import cli
import cores
import io
import net
import tasks
import server/listener
import ./catalog { Catalog }
import ./talk

data Options is cli.Cli {
  listen: net.Address,  // where apps connect
  catalog: cli.File,    // the titles, in UTF-8 with one on each line
}

// The exit code is 2 for a bad option, and 1 for any other failure.
fn main() {
  options = cli.read<Options>("korean-entry")
  catalog = Catalog.parse(io.read_text(options.catalog.path()))
  address = options.listen

  // Each key searches the whole catalog, and apps share nothing else, so every core serves some.
  cores.each(cores.count(), _ => {
    has_listened = listener.serve(
      address.host,
      address.port,
      talk.options,
      port => Console.line("listening on {address.line_with_port(port)}"),
      connection => talk.handle_connection(edit connection, catalog),
      talk.send_goodbye,
    )
    if not has_listened { tasks.quit(1) }
  })
}
