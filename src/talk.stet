// Handles one connection's requests.
import error
import net
import server/listener
import server/rules
import ./machine { Machine }
import ./protocol { max_line_size }
import ./records { Conflict, database }

pub const options: listener.Options = listener.Options { shutdown_timeout: 4s }

pub fn handle_connection(edit connection: listener.Connection) {
  connection.mark_idle()
  match protocol.parse_request(connection.read_line(max_line_size)) {
    some(:move(machine)) => move(edit connection, machine)
    none => connection.send("ERROR bad_request\n")
  }
}

fn move(edit connection: listener.Connection, machine: Machine) {
  id = database.change(rules.no_caller(), (state, _) => state.begin(machine.name)) catch e {
    return match e {
      Conflict(conflict) => connection.send("ERROR {conflict.name}\n")
      error.Error(failure) => report_unsaved(edit connection, failure)
    }
  }

  connection.send("ACCEPTED {id.attempt}\n")
}

// The change may or may not have been saved, so the client has to ask again.
fn report_unsaved(edit connection: listener.Connection, failure: error.Error) {
  Log.line("can't save a record: {failure}")
  connection.send("ERROR try_later\n")
}

pub fn send_goodbye(socket: net.Conn, reason: listener.EndReason) {
  match reason {
    :full => _ = Net.write(socket, "ERROR try_later\n")
    :too_long => _ = Net.write(socket, "ERROR bad_request\n")
    :draining | :idle | :stopped(_) | :closed | :aborted => {}
  }
}
