// Runs the built server on real sockets.
import exec
import net
import settings

fn main() {
  program = Env.get("PROGRAM") else panic("PROGRAM isn't set")
  port = settings.port("PORT") else panic("PORT isn't set")
  command = exec.any_program(program, ["--listen", "127.0.0.1:{port}"])
  :started(server) = exec.start(command, exec.Start { output: :pipe, error: :inherit })
    else panic("the server didn't start")
  if Exec.stream(server, :output)?.next() is none { panic("the server didn't start") }

  client = net.connect("127.0.0.1", port)
  client.add("1 load 2\ntwoway 0 1 60\nend\n".bytes)
  if (client.next() else []) != "1 ok 1\n" { panic("the network wasn't loaded") }

  if exec.stop(server, :term, 10s) is not :exited(0) { panic("the server didn't stop cleanly") }
}
