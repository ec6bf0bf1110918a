// What the scripts share, to start the built server and talk to it.
import exec
import net
import server/listener

pub const token = "0123456789abcdef0123456789abcdef"

pub fn start_server(port: net.Port) -> exec.Child {
  program = Env.get("PROGRAM") else panic("PROGRAM isn't set")
  arguments: List<Text> = [
    "STAFF_TOKENS=eve:{token}",
    copy Str(program),
    "--listen",
    "127.0.0.1:{port}",
  ]
  command = exec.any_program("env", arguments)
  :started(server) = exec.start(command, exec.Start { output: :pipe, error: :inherit })
    else panic("the server didn't start")
  if Exec.stream(server, :output)?.next() is none { panic("the server didn't start") }
  server
}

pub fn timed<E>(name: Str, work: fn() fails E) {
  began = Clock.monotonic()
  work()
  Console.print("{name}: {Clock.monotonic() - began}")
}

// Sends a request, and returns the last line of its reply.
pub fn ask(edit connection: listener.Connection, request: Str) -> Text {
  connection.send("{request}\n")
  loop {
    line = connection.read_line(10_000).utf8_lossy()
    if not ["WORD ", "EXTRA ", "CARD "].any(kind => line.starts_with(kind)) { return line }
  }
}

pub fn check(reply: Str, prefix: Str) {
  if not reply.starts_with(prefix) { panic("expected {prefix}, but got {reply}") }
}

pub fn with_client<R: Owned, E>(
  port: net.Port,
  greeting: Str,
  talk: fn(edit listener.Connection) -> R fails E,
) -> R {
  socket = net.connect("127.0.0.1", port)
  var connection = listener.wrap_outgoing(socket.id(), 120s)
  check(ask(edit connection, greeting), "OK")
  talk(edit connection)
}

pub fn with_learner<E>(
  port: net.Port,
  name: Str,
  course: Str,
  talk: fn(edit listener.Connection) fails E,
) {
  with_client(port, "STAFF {token}", staff => {
    own_token = ask(edit staff, "ENROLL {name}").trim_prefix("OK ")
    with_client(port, "LOGIN {name} {own_token} {course}", learner => talk(edit learner))
  })
}

// Fifty different words of 19 bytes, from a vocabulary of 50,000.
pub fn longest_sentence(number: Int) -> Text {
  List.filled_by(50, i => "w{((number + 997 * i) % 50_000).zero_pad(18)}").join(" ") + "."
}
