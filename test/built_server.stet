// Runs the built server for a script, and connects to it. PROGRAM is its path, and PORT is a free
// port.
import exec
import net
import settings
import server/listener { Connection }

const token: Literal = "0123456789abcdef0123456789abcdef"

pub fn with_server<E>(extra_settings: [exec.EnvVar], work: fn(net.Port) fails E) {
  program = Env.get("PROGRAM") else panic("PROGRAM isn't set")
  port = settings.port("PORT") else panic("PORT isn't set")
  :started(server) = exec.start(
    exec.any_program(program, ["--listen", "127.0.0.1:{port}"]),
    exec.Start {
      output: :pipe,
      error: :inherit,
      settings: [exec.EnvVar { name: "TOKENS", value: "test:{token}" }] + extra_settings,
    },
  ) else panic("the server didn't start")
  if Exec.stream(server, :output)?.next() is none { panic("the server didn't start") }

  work(port)
  if exec.stop(server, :term, 10s) is not :exited(0) { panic("the server didn't stop cleanly") }
}

// Dropping this closes its connection.
pub type Client { socket: net.Conn, server: Connection }

// Makes a request, without waiting for a reply. `patience` is how long the server may be silent.
pub fn connect(port: net.Port, request: Str, patience: Duration = 2m) -> Client {
  socket = net.connect("127.0.0.1", port)
  server = listener.wrap_outgoing(socket.id(), patience)
  var client = Client { socket, server }
  client.send("AUTH {token}\n{request}\n")
  client
}

pub fn Client.send(edit self, bytes: [u8]) {
  @server.send(bytes)
  @server.flush()
}

pub fn Client.read_line(edit self) -> Text { @server.read_line(1_000).utf8_lossy() }

// Makes a request whose reply is one line.
pub fn ask(port: net.Port, request: Str) -> Text {
  var client = connect(port, request)
  client.read_line()
}
