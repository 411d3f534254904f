// Handles one connection: it reads each line, and sends the session's reply.
import net
import tasks
import server/listener { Connection }
import ./catalog { Catalog }
import ./protocol { Reply }
import ./session { Session }
import ./turn { taking_turns }

// This leaves room to open a full field whose syllables are decomposed, at 9 bytes each.
const max_line_size = 8192

pub const options: listener.Options = listener.Options {
  idle_timeout: 30m,  // A viewer may put the remote down for a while.
  read_timeout: 60s,
  shutdown_timeout: 4s,
  files_per_connection: 0,
  memory_per_connection: 64 << 10,

  // A new app doesn't wait in line behind slow searches, and nor does the end of a shutdown.
  queues_new_callers: false,
  limits: tasks.Limits {
    ..tasks.request_limits,
    queues_new_callers: false,
    stop_after_cancel: 100ms,
  },

  // Without this, the listener would take `open Learn HTTP/2` for a web page's request, and hang
  // up. A real one doesn't begin with a command, so it's refused at its first line.
  http: true,
}

pub fn handle_connection(edit connection: Connection, catalog: Catalog) {
  // The request that's carried out is the one on the line that was just read.
  claim before Session.answer(_, request, _, _) {
    last Connection.read_line returned line and protocol.parse_request(line) == request
  }

  // Each line is carried out once and gets one reply, before the next is read.
  claim before Connection.read_line(_, _) {
    Session.answer.calls.size == Connection.read_line.calls.size
      and Connection.send.calls.size == Connection.read_line.calls.size
  }

  // That reply has gone out by then. `send` alone holds it back while more lines are waiting, and
  // each of those takes a search.
  claim before Connection.read_line(_, _) {
    after Connection.send(_, _) returned _ { Connection.flush returned _ }
  }

  // That reply is the session's, unless the line wasn't carried out.
  claim before Connection.send(_, bytes) {
    if Session.answer.calls.size == Connection.read_line.calls.size {
      last Session.answer returned reply and bytes == reply.line()
    } else {
      last Session.refuse(_, :bad_request, _, _) returned refusal and bytes == refusal.line()
    }
  }

  // A line is only left undone if it's too long or isn't a command.
  claim before Connection.send(_, _) {
    Session.answer.calls.size == Connection.read_line.calls.size
      or Connection.read_line failed :too_long
      or (last Connection.read_line returned line and protocol.parse_request(line) is none)
  }

  // It only hangs up after it has refused a line, and that line gets a reply too.
  claim if succeeds {
    Connection.send.calls.size == Connection.read_line.calls.size
      and Session.answer.calls.size + 1 == Connection.read_line.calls.size
  }

  var session = Session.new()
  loop {
    // `answer` and `refuse` both rely on this.
    invariant session.is_valid(catalog)

    // Stating this keeps the proof of the last claim quick.
    invariant Session.answer.calls.size == Connection.read_line.calls.size

    connection.mark_idle()  // A shutdown doesn't wait for a connection that is between requests.
    line = connection.read_line(max_line_size) catch :too_long { break }
    request = protocol.parse_request(line) else break
    reply = taking_turns(count_work => session.answer(request, catalog, count_work))
    connection.send(reply.line())
    connection.flush()
  }

  // A bad line closes the connection, since the client may be speaking some other protocol.
  refusal = taking_turns(count_work => session.refuse(:bad_request, catalog, count_work))
  connection.send(refusal.line())
}

// The listener calls this whenever a connection ends, unless handle_connection returned normally.
pub fn send_goodbye(socket: net.Conn, reason: listener.EndReason) {
  match reason {
    :full => _ = Net.write(socket, Reply {}.with_error(:busy).line())
    :draining | :idle | :too_long | :stopped(_) | :closed | :aborted => {}
  }
}
