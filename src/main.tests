// These tests run the real main on a simulated network and clock.
import net
import tasks
import server/scenarios { checkpoint, send_sigterm, write_bytes, write_bytes_until }

with scenarios

fn with_server(scenario: fn()) {
  scenarios.run(main, settings: ["--listen", "127.0.0.1:8090"], scenario)
}

// Sends text on the named connection, which stays open, and returns what arrives within a second.
fn send(connection: Str, text: Str) -> Text {
  write_bytes(connection, text, 1s).bytes().utf8_lossy()
}

fn without_messages(replies: [u8]) -> List<Text> {
  replies.utf8_lossy().lines().map(line => copy line.cut_text(" - ").0)
}

// Returns all that arrives before a normal close, or none if the connection is reset.
fn read_to_end(socket: net.Conn) -> List<u8>? {
  var received = List<u8>()
  loop {
    _ = Net.wait_for_any([socket.id()], [])
    match Net.read_some(socket, edit received, 65_536) {
      :ok(_) => {}
      :closed => return received
      :broken => return none
    }
  }
}

// Sends a script on a new connection, closes its sending side, and returns all the replies.
fn replies_to(script: Str) -> List<Text> {
  socket = net.connect("127.0.0.1", 8090)
  socket.add(script.bytes)
  _ = Net.shutdown(socket)
  without_messages(read_to_end(socket) else panic("the connection was reset"))
}

test "callers share one deck" {
  with_server(() => {
    expect send("a", "PLACE 2 pcr96\nPLACE 12 tips200\n") == "OK\nOK\n"
    expect send("b", "PLACE 2 flat96\n") == "ERR occupied - the slot is taken\n"
    expect send("b", "DECK\n") == "OK 2\nslot 2 pcr96\nslot 12 tips200 tips=96\n"
  })
}

test "blank lines and comments get no reply" {
  with_server(() => {
    expect send("a", "\n# 50 µL\n  PLACE  1\tpcr96 # samples\r\n") == "OK\n"
  })
}

test "a line that isn't a command closes the connection, and the lines after it aren't run" {
  with_server(() => {
    reply = write_bytes("stranger", "HELLO\nPLACE 1 pcr96\n", 1s)
    expect reply.bytes() == "ERR unknown - there is no such command\n"
    expect reply.is_closed()
    expect send("a", "DECK\n") == "OK 0\n"
  })
}

test "a first line that looks like an HTTP request closes the connection with no reply" {
  first = each("POST / HTTP/1.1", "# see HTTP/1.1", "# see HTTP/1.1\rRESET")
  with_server(() => {
    reply = write_bytes("browser", "{first}\r\nPLACE 1 pcr96\n", 1s)
    expect reply.bytes() == "" and reply.is_closed()
    expect send("a", "DECK\n") == "OK 0\n"
  })
}

test "a later line that looks like an HTTP request is only a comment" {
  with_server(() => {
    expect replies_to("TIPS\n# see HTTP/1.1\nTIPS\n") == ["OK 0", "OK 0"]
  })
}

test "a line that isn't UTF-8 closes the connection" {
  with_server(() => {
    reply = write_bytes("a", concat(["PLACE 1 pcr96", [0xff], "\n"]), 1s)
    expect reply.bytes() == "ERR unknown - there is no such command\n"
    expect reply.is_closed()
  })
}

test "a line that is too long closes the connection" {
  with_server(() => {
    reply = write_bytes("a", "DECK{" ".repeat(2_000)}\n", 1s)
    expect reply.bytes() == "ERR long - a line has at most 1024 bytes\n"
    expect reply.is_closed()
  })
}

test "a line can have 1,024 bytes, and one more with no newline is only unfinished" {
  (size, ending, reply) = each(
    (1_024, "\n", "OK 0"),
    (1_024, "\r\n", "OK 0"),
    (1_025, "\n", "ERR long"),
    (1_025, "", "ERR unfinished"),
    (1_026, "", "ERR long"),
  )

  with_server(() => { expect replies_to("TIPS".pad_end(size) + ending) == [reply] })
}

test "wherever a script breaks off, each request gets a reply, and no part of one runs" {
  (first, comment, second) = ("PLACE 1 pcr96\n", " # a\n", "DISCARD 12 # b\r\n")
  script = first + comment + second
  sent = script.first_bytes(each(1..=script.size))
  is_placed = sent.size >= first.size
  var expected: List<Text> = [if is_placed { "OK" } else { "ERR unfinished" }]
  if sent.size > first.size + comment.size {
    expected.push(if sent == script { "ERR vacant" } else { "ERR unfinished" })
  }

  with_server(() => {
    replies = send("a", sent) + write_bytes("a", "", 1m).bytes().utf8_lossy()
    expect without_messages(replies) == expected
    expect send("b", "DECK\n") == if is_placed { "OK 1\nslot 1 pcr96\n" } else { "OK 0\n" }
  })
}

test "a line with a carriage return inside it isn't run, and closes the connection" {
  (script, reason) = each(
    ("# note\rRESET\rDROP\r", "unfinished"),
    ("# note\rRESET\r\nTIPS\n", "newline"),
    ("RESET # go\rDROP\n", "newline"),
    ("RESET\rDROP\n", "newline"),
    ("DISCARD\r1\n", "newline"),
  )

  with_server(() => {
    expect send("owner", "PLACE 1 pcr96\n") == "OK\n"
    reply = write_bytes("a", script, 1m)
    expect without_messages(reply.bytes()) == ["ERR {reason}"] and reply.is_closed()
    expect send("owner", "DECK\n") == "OK 1\nslot 1 pcr96\n"
  })
}

test "a carriage return may be at either end of a line" {
  with_server(() => {
    expect send("a", "TIPS\r\nTIPS\r\r\n \rTIPS\r\t\n# done\r") == "OK 0\n".repeat(3)
    expect write_bytes("a", "", 1m).bytes() == ""
  })
}

test "a line's length outranks its carriage returns" {
  ending = each("", "\n")
  with_server(() => {
    expect without_messages(send("a", "RESET\r".repeat(200) + ending)) == ["ERR long"]
  })
}

table Line | written: Str  | is_request: Bool {
  blank    | " "           | false
  comment  | "# note"      | false
  request  | "TIPS"        | true
  both     | "TIPS # note" | true
}

table Ending | written: Str {
  lf         | "\n"
  crlf       | "\r\n"
  cr         | "\r"
}

test "however its lines end, a script gets a reply to each request, or is refused" (
  lines: List<(Line, Ending)>,
) {
  script = lines.map(((line, ending)) => line.written + ending.written).join("")
  all_passed = List.filled(lines.count(((line, _)) => line.is_request), copy "OK 0")
  with_server(() => {
    reply = write_bytes_until("a", script, 1m, _ => false)
    var replies = without_messages(reply.bytes())
    if replies == all_passed { return }
    expect lines.any(((_, ending)) => ending is :cr) and reply.is_closed()
    refusal = replies.pop()
    expect refusal is some("ERR newline" | "ERR unfinished")
      or (refusal == "ERR long" and script.lines().any(line => line.size > 1_024))
    expect replies == all_passed[..replies.size]
  })
}

test "when callers want the same slot at once, one gets it" {
  with_server(() => {
    replies = simulate(only: [], () => tasks.map_index(3, i => send("c{i}", "PLACE 1 pcr96\n")))
    expect replies.count(reply => reply == "OK\n") == 1
    expect replies.count(reply => reply.starts_with("ERR occupied")) == 2
  })
}

test "when callers want the last of a reagent at once, one gets it for all eight tips" {
  with_server(() => {
    simulate(only: [], () => {
      setup = "PLACE 1 tips200\nPLACE 2 trough12\nREAGENT 2:A1 water 700\nPICKUP 1:A1\n"
      expect send("owner", setup) == "OK\n".repeat(4)
      replies = tasks.map_index(3, i => send("c{i}", "DRAW 2:A1 50\n"))
      expect replies.count(reply => reply == "OK\n") == 1
      expect replies.count(reply => reply.starts_with("ERR air tip=6 well=2:A1 - ")) == 2
      expect send("owner", "TOTALS\n") == "OK 4\nloaded 700\nwells 300\ntips 400\nwaste 0\n"
    })
  })
}

test "when callers send the same tips into different reagents at once, they only enter one" {
  with_server(() => {
    simulate(only: [], () => {
      expect send("owner", "PLACE 1 tips200\nPLACE 2 trough12\nPICKUP 1:A1\n") == "OK\n".repeat(3)
      for lane in 1..=3 {
        expect send("owner", "REAGENT 2:A{lane} i70{lane} 700\n") == "OK\n"
      }

      replies = tasks.map_index(3, i => send("c{i}", "DRAW 2:A{i + 1} 10\n"))
      expect replies.count(reply => reply == "OK\n") == 1
      message = "the tip would bring a different reagent into a shared one"
      for i, reply in replies {
        expect reply == "OK\n" or reply == "ERR foreign tip=1 well=2:A{i + 1} - {message}\n"
      }
    })
  })
}

test "when one caller switches the magnet on as another draws, all eight tips get beads or none" {
  with_server(() => {
    simulate(only: [], () => {
      setup = "PLACE 1 tips200\nPLACE 2 trough12\nREAGENT 2:A1 ampure 700 BEADS\nPICKUP 1:A1\n"
      expect send("owner", setup) == "OK\n".repeat(4)
      requests = ["MAGNET 2 ON\n", "DRAW 2:A1 50\n"]
      expect tasks.map_index(2, i => send("c{i}", requests[i])).all(reply => reply == "OK\n")
      left = send("owner", "WELL 2:A1\n").lines()[2]
      with_beads = send("owner", "TIPS\n").count("\nbeads 50\n")
      expect (left == "beads 700" and with_beads == 0) or (left == "beads 300" and with_beads == 8)
    })
  })
}

test "when callers return or drop the same tips at once, all eight go to one place" {
  with_server(() => {
    simulate(only: [], () => {
      expect send("owner", "PLACE 1 tips200\nPICKUP 1:A1\nDROP\nPICKUP 1:A2\n") == "OK\n".repeat(4)
      requests = ["RETURN 1:A1\n", "RETURN 1:A2\n", "DROP\n"]
      replies = tasks.map_index(3, i => send("c{i}", requests[i]))
      expect replies.count(reply => reply == "OK\n") == 1
      expect replies.count(reply => reply.starts_with("ERR no_tips")) == 2
      left = if replies[2] == "OK\n" { 80 } else { 88 }
      expect send("owner", "DECK\n") == "OK 1\nslot 1 tips200 tips={left}\n"
    })
  })
}

test "a shutdown tells an idle caller, and doesn't wait for it" {
  with_server(() => {
    expect send("a", "DECK\n") == "OK 0\n"
    since = checkpoint()
    send_sigterm()
    expect since.exit_codes() == [0]
    elapsed_ms = checkpoint().at - since.at
    expect elapsed_ms < 1000
    reply = write_bytes("a", "", 1s)
    expect reply.bytes() == "ERR stopping - the server is shutting down\n" and reply.is_closed()
  })
}

test "whatever a caller is doing, a shutdown gives it its replies and ERR stopping, or a reset" {
  // The simulated network holds 13,107 unread replies, so from 13,099 the last line doesn't fit.
  requests = each(0, 1, 13_098, 13_099, 13_107, 13_108, 20_000)
  unfinished = each("", "TI", "# note")
  with_server(() => {
    socket = net.connect("127.0.0.1", 8090)
    socket.add(("TIPS\n".repeat(requests) + unfinished).bytes)
    _ = tasks.sleep(1s)
    since = checkpoint()
    send_sigterm()
    expect since.exit_codes() == [0]
    elapsed_ms = checkpoint().at - since.at
    expect elapsed_ms < 3_500
    if read_to_end(socket) is some(received) {
      var replies = without_messages(received)
      expect replies.pop() == "ERR stopping"
      expect replies.size == requests and replies.all(reply => reply == "OK 0")
    } else {
      expect requests >= 13_099
    }
  })
}
