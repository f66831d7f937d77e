// Handles one connection: it reads each line, carries it out, and sends the reply.
import net
import shared_state { SharedState }
import server/config
import server/listener
import ./commands
import ./deck { Deck }
import ./protocol
import ./refusal { Reason, Refusal }
import ./reports

// All connections drive the same robot, one whole request at a time.
pub shared port Robot = SharedState<Deck>

pub const options: listener.Options = listener.Options {
  idle_timeout: 10m,  // A person may be typing the commands.
  request_read_timeout: 30s,
  shutdown_timeout: 4s,
  files_per_connection: 0,
}

pub fn handle_connection(edit connection: listener.Connection) {
  loop {
    connection.mark_idle()  // A shutdown doesn't wait for a connection that is between requests.
    line = connection.read_line(protocol.max_line_size) catch end {
      if end is :closed | :idle { refuse_unfinished_line(edit connection) }
      fail end
    }

    reply = respond(edit connection, line) catch failure {
      refusal = match failure {
        Reason(reason) => Refusal { reason }
        Refusal(located) => located
        listener.EndReason(end) => fail end
      }

      connection.send("{refusal.line()}\n")

      // The client may be speaking another protocol, or ending its lines another way, so its later
      // lines mustn't run as commands.
      if refusal.reason is :unknown | :newline { return }
      continue
    }

    if reply is some(text) { connection.send("{text}\n") }
  }
}

// A line without its newline may have been cut short, so it isn't run. But the caller has to be
// told, or a script would seem to pass without its last step.
fn refuse_unfinished_line(edit connection: listener.Connection) {
  if not protocol.needs_reply(connection.buffered()) { return }
  connection.send(closing_line(:unfinished))
  connection.mark_idle()
  connection.flush()
}

fn respond(edit connection: listener.Connection, line: [u8]) -> Text? {
  match try protocol.parse(line) {
    :query(query) => {
      connection.reserve_memory(shared_state.read(Robot, deck => reports.memory_for(deck, query)))
      shared_state.read(Robot, deck => reports.answer(deck, query))
    }
    :command(command) => {
      if commands.may_grow_deck(command) and not has_room_to_grow() { fail Reason.memory }
      shared_state.change(Robot, (deck, _) => commands.run(edit deck, command))
      "OK"
    }
  }
}

// The deck stops growing while there's still room to report on it.
fn has_room_to_grow() -> Bool {
  config.has_memory_for_growth(shared_state.read(Robot, deck => reports.memory_for(deck, :tips)))
}

pub fn send_goodbye(socket: net.Conn, reason: listener.EndReason) {
  match reason {
    :full => _ = Net.write(socket, closing_line(:busy))
    :too_long => _ = Net.write(socket, closing_line(:long))
    :draining => say_stopping(socket)
    :idle | :stopped(_) | :closed | :aborted => {}
  }
}

// A script that is cut off mustn't seem to pass, so it gets this line or a reset. Waiting for room
// to send it would make the shutdown longer.
fn say_stopping(socket: net.Conn) {
  line = closing_line(:stopping)
  if Net.write_some(socket, line) != :sent(line.size) { net.reset(socket) }
}

fn closing_line(reason: Reason) -> Text { "{Refusal { reason }.line()}\n" }

expect closing_line(:busy) == "ERR busy - the server is full\n"
