// Runs the built server for a script. PROGRAM is its path, and PORT is a free port.
import exec
import net
import settings
import server/listener { Connection }

pub const token = "0123456789abcdef0123456789abcdef"

pub fn with_server<E>(extra_settings: [exec.EnvVar], work: fn(net.Port) fails E) {
  program = Env.get("PROGRAM") else panic("PROGRAM isn't set")
  port = settings.port("PORT") else panic("PORT isn't set")
  :started(server) = exec.start(
    exec.any_program(program, ["--listen", "127.0.0.1:{port}"]),
    exec.Start {
      output: :pipe,
      error: :inherit,
      settings: [exec.EnvVar { name: "TOKENS", value: "test:0123456789abcdef0123456789abcdef" }]
        + extra_settings,
    },
  ) else panic("the server didn't start")
  if Exec.stream(server, :output)?.next() is none { panic("the server didn't start") }

  work(port)
  if exec.stop(server, :term, 10s) is not :exited(0) { panic("the server didn't stop cleanly") }
}

pub fn read_line(edit server: Connection) -> Text { server.read_line(1_000).utf8_lossy() }
