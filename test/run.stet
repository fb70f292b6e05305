// Tries the built server on real sockets, with many callers and the largest requests.
// PROGRAM is the program's path, and PORT is a free port.
import exec
import json
import net
import settings
import unix

fn main() {
  program = Env.get("PROGRAM") else panic("PROGRAM isn't set")
  port = settings.port("PORT") else panic("PORT isn't set")
  command = exec.any_program(program, ["--listen", "127.0.0.1:{port}"])
  :started(server) = exec.start(command, exec.Start { output: :pipe, error: :inherit })
    else panic("the server didn't start")
  if Exec.stream(server, :output)?.next() is none { panic("the server didn't start") }

  var callers = List<net.Conn>()
  for _ in 0..100 { callers.push(net.connect("127.0.0.1", port)) }
  for caller in callers { caller.add("limit 600\n".bytes) }
  for caller in callers {
    if json.parse(read_reply(caller)).at("limit_mps").float() != 12.0 { panic("wrong limit") }
  }

  // On Windows, :term is a kill.
  stopped = exec.stop(server, :term, 10s)
  if stopped is not :exited(0) and Process.system() is not :windows {
    panic("the server didn't stop cleanly")
  }
}

fn read_reply(caller: net.Conn) -> List<u8> {
  var reply = List<u8>()
  while not reply.ends_with("\n") { reply.extend(caller.next() else panic("no reply")) }
  reply
}
