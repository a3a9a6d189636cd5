// Handles one connection's request.
import error
import io
import net
import server/auth_throttle
import server/config
import server/listener
import ./moves
import ./protocol { max_line_size, outcome_line, Request }
import ./records { Conflict, database }
import ./transfer

// A large move keeps the core busy, and the new caller may be a paused machine's SETTLE.
pub const options: listener.Options = listener.Options {
  shutdown_timeout: 4s,
  queues_new_callers: false,
}

// A connection carries a token, and then one request.
pub fn handle_connection(
  edit connection: listener.Connection,
  folder: Path,
  tokens: config.Tokens,
) {
  claim before respond(_, _, _) { auth_throttle.verify_token_text returned :valid(_) }

  connection.mark_idle()
  first_line = connection.read_line(max_line_size)
  token = protocol.parse_auth(first_line) else return connection.send("ERROR bad_request\n")
  match auth_throttle.verify_token_text(connection.socket, token, tokens) {
    :valid(_) => {}
    :invalid => return connection.send("ERROR denied\n")
    :try_later => return connection.send("ERROR try_later\n")
  }

  connection.mark_idle()
  request = protocol.parse_request(connection.read_line(max_line_size))
    else return connection.send("ERROR bad_request\n")

  respond(edit connection, folder, request) catch e {
    match e {
      listener.EndReason(reason) => fail reason
      Conflict(conflict) => connection.send("ERROR {conflict.name}\n")
      io.Error(failure) => {
        Log.line("can't use the images' folder: {failure}")
        connection.send("ERROR try_later\n")
      }
      error.Error(failure) => {
        // The change may or may not have been saved, so the client has to ask again.
        Log.line("can't save a record: {failure}")
        connection.send("ERROR try_later\n")
      }
    }
  }
}

fn respond(edit connection: listener.Connection, folder: Path, request: Request) {
  match request {
    :move(machine) => transfer.run(edit connection, folder, machine, :move)
    :resume(machine) => transfer.run(edit connection, folder, machine, :resume)
    :status(name) => {
      record = database.state().latest_record(name) else return connection.send("ERROR unknown\n")
      connection.send(outcome_line(record.attempt, record.outcome))
    }
    :settle(id) => {
      outcome = moves.settle(id, :canceled) else return connection.send("ERROR unknown\n")
      connection.send(outcome_line(id.attempt, outcome))
    }
    :discard(name) => {
      moves.discard(folder, name)
      connection.send("DISCARDED\n")
    }
  }
}

pub fn send_goodbye(socket: net.Conn, reason: listener.EndReason) {
  match reason {
    :full => _ = Net.write(socket, "ERROR try_later\n")
    :too_long => _ = Net.write(socket, "ERROR bad_request\n")
    :draining | :idle | :stopped(_) | :closed | :aborted => {}
  }
}
