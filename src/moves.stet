// Begins and ends moves, and keeps or removes the images of those that were abandoned. Each call
// returns once its change is on disk. If it fails, the change may still have been saved.
import io
import tasks
import server/listener
import server/rules
import server/saved_state
import ./image { ImageFile, Remains, Sealed }
import ./machine { Machine, Name, Verb }
import ./reasons { Reason }
import ./records { Conflict, database, MoveId, Outcome, State }
import ./turns { Turn }

// However its connection ends, even by a panic, a move doesn't stay under way.
pub unique type Attempt {
  pub readonly folder: Path,
  pub readonly id: MoveId,
  pub readonly inherited: ImageFile?,  // the kept pages that it resumes from
  turn: Turn,
} cleanup release(folder, id)

pub fn begin(folder: Path, machine: Machine, verb: Verb) -> Attempt {
  // **Unknown images.** No attempt can take the number of an image that's already there.
  claim if succeeds {
    io.list_names failed io.Error { reason: :missing | :not_folder, .. }
      or any io.list_names(listed) returned file_names {
        listed == folder and are_on_record(file_names, machine.name)
      }
  }

  // **Keeping.** A refusal loses no kept page, and an attempt doesn't delete what it inherits.
  claim if fails { remove_image never called }
  claim if succeeds {
    has_turn(machine.name) and every remove_image(_, removed) returned _ {
      removed.id.name == machine.name and removed != result.inherited
    }
  }

  claim if succeeds and result.inherited is some(file) {
    verb is :resume and file.id.name == machine.name
  }

  name = machine.name
  turn = wait_for_turn(folder, name)
  kept = kept_files(list_images(folder, name), name)
  resumed_size = if verb is :resume { some(machine.page_count) } else { none }
  usable = kept.filter(file => database.state().keeps(file.id))
  inherited = if verb is :resume { usable.max_by(file => file.id.attempt) } else { none }
  since = inherited?.id.attempt
  id = database.change(rules.no_caller(), (state, _) => state.begin(name, resumed_size, since))
  attempt = Attempt { folder, id, inherited, turn }
  for file in kept {
    if file != inherited { _ = remove_image(folder, file) }
  }

  attempt
}

// Deletes a machine's kept pages. It changes no record, so it works on a full disk.
pub fn discard(folder: Path, name: Name) {
  claim before remove_image(_, removed) { removed.id.name == name and has_turn(name) }
  claim never uses saved_state.Database.change

  _turn = wait_for_turn(folder, name)
  kept = kept_files(list_images(folder, name), name)
  if database.state().latest_record(name) is none { fail Conflict.unknown }
  for file in kept {
    if not remove_image(folder, file) { fail Conflict.try_later }
  }

  if kept.is_empty() { io.sync(folder) }  // An earlier try may have failed just before its sync.
}

// **Others' pages.** Whether this connection got the name's turn, while the name was neither moving
// nor taken over.
spec fn has_turn(name: Name) -> Bool {
  any wait_for_turn(_, asked) returned _ { asked == name }
}

// An attempt that has been settled keeps its turn until its connection has dealt with its image.
fn wait_for_turn(folder: Path, name: Name) -> Turn {
  claim if succeeds {
    any turns.try_to_begin(asked) returned some(_) { asked == name }
      and last State.check_is_away(_, checked) returned _
      and checked == name
  }

  loop {
    database.state().check_is_away(name) catch conflict {
      _ = list_images(folder, name)  // An unknown image is reported whatever the records say.
      fail conflict
    }

    if take turns.try_to_begin(name) is some(turn) { return turn }
    if tasks.sleep(5ms) is not :woke { fail Conflict.try_later }
  }
}

// Fails if the records don't know all of this name's.
fn list_images(folder: Path, name: Name) -> List<Text> {
  file_names = io.list_names(folder) catch io.Error { reason: :missing | :not_folder, .. } { [] }
  if has_unknown_image(folder, file_names, name) { fail Conflict.already_here }
  file_names
}

// Kept pages still have their image's name, if that couldn't be changed.
fn kept_files(file_names: [Text], name: Name) -> List<ImageFile> {
  claim every file in result { file.id.name == name }

  file_names.filter_map(file_name => {
    file = try image.parse_file_name(file_name)
    is_kept = file.id.name == name and (file.extension is :kept or database.state().keeps(file.id))
    if is_kept { file } else { none }
  })
}

// Whether the records lack the attempt of any of these images, or of any that has this name. It may
// be a machine's only copy, if they were lost or put back from a backup. Each one is logged.
fn has_unknown_image(folder: Path, file_names: [Text], name: Name? = none) -> Bool {
  claim result or are_on_record(file_names, name)

  var has_any = false
  for file_name in file_names {
    id = image.parse_file_name(file_name)?.id else continue
    if (name is none or name == id.name) and database.state().outcome(id) is none {
      Log.line("the records don't know the image {file_name} in {folder}")
      has_any = true
    }
  }

  has_any
}

spec fn are_on_record(file_names: [Text], name: Name?) -> Bool {
  every file_name in file_names {
    if image.parse_file_name(file_name) is some(file) and (name is none or name == file.id.name) {
      any State.outcome(_, asked) returned some(_) { asked == file.id }
    }
  }
}

// Returns how the move ended, since a client may have settled it first, or the disk may fail.
pub fn take_over(sealed: Sealed) -> Outcome {
  outcome = end(sealed.id, state => state.take_over(sealed)) catch e {
    // If the takeover was saved after all, that's the ending that this finds.
    Log.line("can't take over {sealed.id}: {e}")
    return settle_until_saved(sealed.id, :disk("its record can't be written")) else fail e
  }

  outcome else panic("a move that has an image has a record")
}

// Abandons a move, unless it has already ended. Returns how it ended, or none if it never began.
// This leaves the image, which the move's own connection may still be writing.
pub fn settle(id: MoveId, reason: Reason) -> Outcome? {
  // An ending that's saved never changes, so it can be given even while the store refuses changes.
  if database.state().outcome(id) is some(ending) and ending is not :moving { return ending }
  end(id, state => state.abandon(id, reason))
}

pub fn has_ended(id: MoveId) -> Bool { database.state().outcome(id) is not some(:moving) }

// Returns once the move's ending is saved, or this task is canceled.
pub fn wait_for_ending(id: MoveId) {
  while not has_ended(id) and not tasks.is_canceled() {
    news = database.watch(state => state.outcome(id) is not some(:moving)) catch _ {
      panic("the records are in memory, so reading one can't fail")
    }

    _ = news.key.wait_until(forever, () => news.is_due())
  }
}

// Ends a move that never got as far as its takeover. The image goes first, since it may be what
// filled the disk.
pub fn abandon(attempt: Attempt, reason: Reason, remains: Remains?) {
  claim before remove_image(_, removed) { removed.id == attempt.id }
  claim before mark_as_kept(_, id) { id == attempt.id }

  // **Keeping.** Pages that the record keeps are deleted only if they couldn't be saved, or if
  // there are none.
  claim before remove_image(_, _) {
    State.keeps returned false
      or Remains.save returned false
      or (remains?.has_pages != true and attempt.inherited is none)
  }

  claim before mark_as_kept(_, _) { Remains.save never returned false }

  file = ImageFile { id: attempt.id }
  if remains?.save() == false {
    remove_until_gone(attempt.folder, file)
  } else if remains?.has_pages != true and attempt.inherited is none {
    _ = remove_image(attempt.folder, file)
  } else {
    put_away(attempt.folder, file)
  }

  attempt.turn.end()
  _ = settle_until_saved(attempt.id, reason)
}

// The record would have these pages kept, so the attempt can't end its turn while they're there.
fn remove_until_gone(folder: Path, file: ImageFile) {
  while not remove_image(folder, file) and (io.exists(file.path_in(folder)) catch _ { true }) {
    if listener.is_stopping() or tasks.sleep(1s) is not :woke { return }
  }
}

// A takeover that seemed to fail may have been saved, so here only the record can say whether the
// image may go.
fn release(folder: Path, id: MoveId) {
  claim before put_away(_, file) { settle(file.id) returned some(:abandoned(_)) }

  if settle_until_saved(id, :interrupted) is some(:abandoned(_)) {
    put_away(folder, ImageFile { id })
  }
}

// Returns none if the server stops first, which leaves the move to `recover`.
fn settle_until_saved(id: MoveId, reason: Reason) -> Outcome? {
  loop {
    return settle(id, reason) catch e {
      Log.line("can't settle {id}: {e}")
      if listener.is_stopping() or tasks.sleep(1s) is not :woke { return none }
      continue
    }
  }
}

pub data UnknownImages {}

pub UnknownImages is Shown {
  fn text(self) -> LogLine {
    "can't start beside unknown images: put the latest records back, or move those images away"
  }
}

// A move lives in its connection, so none survives a restart. The images go first, since they may
// be what filled the disk. Returns the moves whose endings can't be saved yet.
pub fn recover(folder: Path) -> List<MoveId> {
  claim before put_away(_, file) {
    any State.outcome(_, asked) returned some(:moving | :abandoned(_)) { asked == file.id }
  }

  // **Unknown images.** Records that have lost one image's attempt may be wrong about the others.
  claim before put_away(_, _) { knows_every_image(folder) }
  claim before settle(_, _) { knows_every_image(folder) }

  file_names = io.list_names(folder)
  if has_unknown_image(folder, file_names) { fail UnknownImages {} }
  for file_name in file_names {
    file = image.parse_file_name(file_name) else continue
    if database.state().outcome(file.id) is some(:moving | :abandoned(_)) { put_away(folder, file) }
  }

  var unsaved = List<MoveId>()
  for id in database.state().unfinished() {
    _ = settle(id, :restarted) catch _ { unsaved.push(id) }
  }

  unsaved
}

spec fn knows_every_image(folder: Path) -> Bool {
  any io.list_names(listed) returned file_names {
    listed == folder and are_on_record(file_names, none)
  }
}

// This runs while the server serves, since a paused machine may be waiting for an earlier ending.
pub fn finish_recovery(unsaved: [MoveId]) {
  for id in unsaved { _ = settle_until_saved(id, :restarted) }
}

fn end(id: MoveId, change: pure fn(edit State) -> Outcome? uses nothing) -> Outcome? {
  database.change(rules.no_caller(), (state, tx) => {
    tx.allow_when_full()  // A paused machine may be waiting for the answer.
    was_moving = state.outcome(id) is some(:moving)
    outcome = change(edit state)
    if was_moving and outcome is some(ending) { tx.log_after_commit("{id} ended: {ending}") }
    outcome
  })
}

// Keeps or removes the file of an attempt that won't be taken over.
fn put_away(folder: Path, file: ImageFile) {
  claim before remove_image(_, removed) {
    removed == file and any State.keeps(_, asked) returned false { asked == file.id }
  }

  claim before mark_as_kept(_, id) { id == file.id }

  if not database.state().keeps(file.id) {
    _ = remove_image(folder, file)
  } else if file.extension is :img {
    mark_as_kept(folder, file.id) catch e { Log.line("can't rename an image: {e}") }
  }
}

// The record says which pages are kept. This name is only for people, so it needn't be synced.
fn mark_as_kept(folder: Path, id: MoveId) {
  path = ImageFile { id }.path_in(folder)
  if not io.exists(path) { return }
  io.rename(path, ImageFile { id, extension: :kept }.path_in(folder), durable: false)
}

// Returns false if it can't. An image that isn't to be kept is then removed at the next start.
fn remove_image(folder: Path, file: ImageFile) -> Bool {
  io.remove(file.path_in(folder)) catch e {
    Log.line("can't remove an image: {e}")
    return false
  }

  true
}
