// Checks the built server, for what a simulation can't show: real sockets, speed and memory.
// It's given the program's path in PROGRAM, and a free port in PORT.
import exec
import net
import settings
import streams
import tasks

const plate_count = 8  // With 384 samples on each.

unique type Client { socket: net.Conn, lines: streams.LineReader }

fn Client.new(port: net.Port) -> Client {
  Client { socket: net.connect("127.0.0.1", port), lines: streams.LineReader.new_fail_fast(1_024) }
}

fn Client.read_line(edit self) -> Text {
  if not @socket.next_line(edit @lines) { panic("the server hung up") }
  @lines.line().utf8_lossy()
}

// Returns the lines that come before the server hangs up, without any refusal's message.
fn Client.read_to_end(edit self) -> List<Text> {
  var lines = List<Text>()
  while @socket.next_line(edit @lines) { lines.push(@lines.line().utf8_lossy().cut_text(" - ").0) }
  lines
}

// Returns the first line of the reply.
fn Client.send(edit self, request: Str) -> Text {
  @socket.add("{request}\n".bytes)
  @read_line()
}

fn Client.perform(edit self, requests: [Text]) {
  for request in requests {
    reply = @send(request)
    if reply != "OK" { panic("{request} got {reply}") }
  }
}

fn Client.report(edit self, request: Str) -> List<Text> {
  count = @send(request).trim_prefix("OK ").to_int() else panic("{request} was refused")
  var lines = List<Text>()
  for _ in 0..count { lines.push(@read_line()) }
  lines
}

// The head covers a 384-well plate in 48 steps.
fn first_well(step: Int) -> Text { "{if step % 2 == 0 { 'A' } else { 'B' }}{step / 2 + 1}" }

fn race_for_a_slot(port: net.Port) {
  var clients = List<Client>(), placed = 0
  for _ in 0..100 { clients.push(Client.new(port)) }
  for client in clients { client.socket.add("PLACE 12 trough1\n".bytes) }
  for edit client in clients {
    if client.read_line() == "OK" { placed += 1 }
  }

  if placed != 1 { panic("{placed} plates are in one slot") }
}

fn send_odd_line_endings(port: net.Port) {
  for (script, expected) in [
    ("TIPS\nDISCARD 12", "OK 0, ERR unfinished"),
    ("# note\rRESET\rDROP\r", "ERR unfinished"),
    ("# note\rRESET\r\nTIPS\n", "ERR newline"),
    ("TIPS\r\nTIPS\r\r\n# done\r", "OK 0, OK 0"),
  ] {
    var client = Client.new(port)
    client.socket.add(script.bytes)
    _ = Net.shutdown(client.socket)
    replies = client.read_to_end().join(", ")
    if replies != expected { panic("a script got [{replies}] in place of [{expected}]") }
  }
}

fn pooling_script(plates: Int) -> List<Text> {
  var script: List<Text> = ["POOL 12:A1"]
  for plate in 0..plates {
    script.append(["PLACE 2 flat384", "SAMPLE 2:A1-P24 plate{plate} 20"])
    for step in 0..48 {
      if step % 12 == 0 { script.push("PLACE 1 tips20") }
      script.append([
        "PICKUP 1:A{step % 12 + 1}",
        "DRAW 2:{first_well(step)} 5",
        "DISPENSE 12:A1 5",
        "DROP",
      ])
      if step % 12 == 11 { script.push("DISCARD 1") }
    }

    script.push("DISCARD 2")
  }

  script
}

fn pool_thousands_of_samples(edit client: Client) {
  client.perform(pooling_script(plate_count))
  shares = client.report("WELL 12:A1").count(line => line.ends_with(" 5"))
  if shares != plate_count * 384 { panic("the pool has 5 µL of only {shares} samples") }
}

// Every well that gets some of the pool has thousands of ingredients.
fn spread_until_memory_is_short(edit client: Client) {
  client.perform(["PLACE 10 tips200", "PICKUP 10:A1", "DRAW 12:A1 200"])
  for slot in 1..=9 {
    client.perform(["PLACE {slot} flat384"])
    for step in 0..48 {
      reply = client.send("DISPENSE {slot}:{first_well(step)} 0.3")
      if reply.starts_with("ERR memory") { return }
      if reply != "OK" { panic("a dispense got {reply}") }
    }
  }

  panic("the memory never ran short")
}

// Pooling 19,200 samples takes several times as long as a shutdown allows.
fn stop_during_a_script(edit client: Client, server: exec.Child) {
  client.perform(["RESET", "PLACE 12 trough1"])
  client.socket.add("{pooling_script(50).join("\n")}\n".bytes)
  _ = tasks.sleep(1s)
  if exec.stop(server, :term, 10s) is not :exited(0) { panic("the server didn't stop cleanly") }

  var replies = client.read_to_end()
  replies.dedup()
  if replies != ["OK", "ERR stopping"] { panic("a script that was cut off got {replies}") }
}

fn main() {
  program = Env.get("PROGRAM") else panic("PROGRAM isn't set")
  port = settings.port("PORT") else panic("PORT isn't set")
  command = exec.any_program(program, ["--listen", "127.0.0.1:{port}"])
  memory = exec.EnvVar { name: "STET_MEMORY", value: "160M" }
  start = exec.Start { output: :pipe, error: :inherit, settings: [memory] }
  :started(server) = exec.start(command, start) else panic("the server didn't start")
  if Exec.stream(server, :output)?.next() is none { panic("the server didn't start") }

  race_for_a_slot(port)
  send_odd_line_endings(port)

  var client = Client.new(port)
  pool_thousands_of_samples(edit client)
  spread_until_memory_is_short(edit client)

  for request in ["PLACE 11 flat384", "REAGENT 1:P24 water 1"] {
    if not client.send(request).starts_with("ERR memory") { panic("{request} ignored the limit") }
  }

  // A full server still parks tips and reports, and discarding a plate lets the work go on.
  client.perform(["RETURN 10:A1", "PICKUP 10:A1"])
  if client.report("TIPS").size != 8 * (1 + plate_count * 384) { panic("the tips lost a sample") }
  client.perform(["DISCARD 1", "PLACE 1 flat384", "DISPENSE 1:A1 0.3", "DROP"])
  for slot in 1..=12 { _ = client.send("DISCARD {slot}") }
  totals = client.report("TOTALS").join(", ")
  if totals != "loaded 61440, wells 0, tips 0, waste 61440" { panic("the totals are {totals}") }

  stop_during_a_script(edit client, server)
}
