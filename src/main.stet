// TOKENS=NAME:TOKEN,… receiver --listen HOST:PORT [--data DIR]
//
// Receives running machines' memory, and takes them over. README.md describes the protocol.
import cli
import io
import net
import system
import tasks
import server/config
import server/listener
import server/saved_state
import ./image { Image }
import ./memory
import ./moves
import ./priority
import ./records { database, MoveId, State }
import ./source
import ./space
import ./talk
import ./transfer
import ./turns

// No new caller of these can go around the claims that their present callers make.
claim never uses io.File.write_at except [
  Image.put,
  saved_state.Store,
  saved_state.Database.open_in,
]

claim never uses Image.put except [source.receive_pages, source.receive_last_pages]
claim never uses moves.take_over except [transfer.run]
claim never uses State.take_over except [moves.take_over]
claim never uses moves.abandon except [transfer.run]

claim never uses io.remove except [
  moves.remove_image,
  saved_state.Store,
  saved_state.Database.open_in,
]

claim never uses moves.remove_image except [
  moves.begin,
  moves.discard,
  moves.abandon,
  moves.put_away,
]

claim never uses moves.put_away except [moves.abandon, moves.release, moves.recover]

claim never uses io.rename except [
  image.inherit,
  moves.mark_as_kept,
  saved_state.Store,
  saved_state.Database.open_in,
]

claim never uses moves.mark_as_kept except [moves.put_away]
claim never uses image.inherit except [transfer.resumed_image]

data Options is cli.Cli {
  listen: net.Address,  // where sources connect
  data: cli.File?,      // the folder for the machines and their records (data by default)
}

fn serve(address: net.Address, images: Path, tokens: config.Tokens, unsaved: [MoveId]) {
  has_listened = listener.serve(
    address.host,
    address.port,
    talk.options,
    port => Console.line("listening on {address.line_with_port(port)}"),
    connection => talk.handle_connection(edit connection, images, tokens),
    talk.send_goodbye,
    background: () => moves.finish_recovery(unsaved),
  )
  if not has_listened { tasks.quit(1) }
}

fn main() {
  system.private_file_modes()  // A machine's memory holds its secrets.
  options = cli.read<Options>("receiver")
  tokens = config.tokens_from_env("TOKENS")
  data: Path = options.data?.path() else "data"
  with saved_state.Store = database.open_in(data),
      priority.Priority = priority.new(),
      memory.Budget = memory.new(),
      space.Promises = space.new(),
      turns.Turns = turns.new() {
    images: Path = "{data}/images"
    io.make_folders(images)
    unsaved = moves.recover(images)
    database.upkeep().run(() => serve(options.listen, images, tokens, unsaved))
  }
}
