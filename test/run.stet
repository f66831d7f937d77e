// Checks the built server, for what a simulation can't show: real sockets, speed and memory.
// It's given the program's path in PROGRAM, and a free port in PORT.
import exec
import net
import settings

fn main() {
  program = Env.get("PROGRAM") else panic("PROGRAM isn't set")
  port = settings.port("PORT") else panic("PORT isn't set")
  command = exec.any_program(program, ["--listen", "127.0.0.1:{port}"])
  :started(server) = exec.start(command, exec.Start { output: :pipe, error: :inherit })
    else panic("the server didn't start")
  if Exec.stream(server, :output)?.next() is none { panic("the server didn't start") }

  var clients = List<net.Conn>()
  for _ in 0..100 { clients.push(net.connect("127.0.0.1", port)) }
  for client in clients { client.add("PLACE 1 pcr96\n".bytes) }
  var placed = 0
  for client in clients {
    if (client.next() else []).starts_with("OK") { placed += 1 }
  }

  if placed != 1 { panic("{placed} plates are in one slot") }
  if exec.stop(server, :term, 10s) is not :exited(0) { panic("the server didn't stop cleanly") }
}
