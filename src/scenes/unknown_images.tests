// What the server does beside images that its records don't know, and other surprises in their
// folder.
import io
import server/scenarios {
  main_host, read_file, read_file_bytes, remove_file, send_sigterm, start, start_command,
  stored_rows, wait, write_file,
}
import ./fake_source { ask, FakeSource }
import ./server { expect_only_image, image_files, image_of, with_server }
import ./steps {
  expect_takeover, first_lines, hang_up, interrupted, partly_sent, send_and_hang_up,
  send_every_page, source_at,
}

with scenarios

type Backup { files: List<(Text, List<u8>)> = [] }

fn is_record(path: Str) -> Bool { path.starts_with("data/") and not path.contains("/images/") }

fn back_up_records() -> Backup {
  files = main_host().edit_disk(disk => disk.files.keys()).filter(path => is_record(path))
  Backup { files: files.map(path => (path, read_file_bytes(path) else panic("it was listed"))) }
}

// Stops the server, and replaces its records.
fn restore(backup: Backup) {
  send_sigterm()
  for (path, _) in back_up_records().files { remove_file(path) }
  for (path, contents) in backup.files { write_file(path, contents) }
}

fn expect_refusal_to_start(unknown: [Text]) {
  server = start_command("--listen 127.0.0.1:8090")
  expect server.wait_for_exit(5s) == 1 and server.stdout() == ""
  for file_name in unknown { expect server.stderr().contains(file_name) }
}

// ## Records that were lost or put back

test "the server doesn't start beside a machine that its records have lost" {
  with_server(() => {
    backup = if each(true, false) { back_up_records() } else { Backup {} }
    source = source_at("web", :taken_over)
    restore(backup)
    expect_refusal_to_start(["web.1.img"])
    expect image_of("web") == source.memory()
  })
}

test "kept pages whose attempt the records have lost are protected like an image" {
  with_server(() => {
    _ = partly_sent(3, 3)
    restore(Backup {})
    expect_refusal_to_start(["web.1.kept"])
    expect image_files() == ["web.1.kept"]
  })
}

test "a server that refuses its records hasn't cleaned up after a move that looks unfinished" {
  with_server(() => {
    var db = FakeSource("db", 3)
    request = db.begin(1m)
    backup = back_up_records()
    expect db.run_round(request, []).starts_with("PAUSE ") and db.finish() == "TAKEN_OVER 1\n"
    wait(1s)  // The next would have to wait for this pause.
    web = source_at("web", :taken_over)
    restore(backup)
    records = stored_rows("latest")
    expect_refusal_to_start(["web.1.img"])
    expect image_of("db") == db.memory() and image_of("web") == web.memory()
    expect records.size == 1 and stored_rows("latest") == records
  })
}

test "a backup that was made during a RESUME turns its takeover back into kept pages" {
  with_server(() => {
    var source = FakeSource("web", 8)
    _ = source.begin(5s, "RESUME")
    send_every_page(source)
    backup = back_up_records()
    expect source.report().starts_with("PAUSE ") and source.finish() == "TAKEN_OVER 1\n"
    expect_only_image(source, 1)
    restore(backup)
    start([])
    expect ask("STATUS web").starts_with("ABANDONED 1 restarted ")
    expect main_host().run_function(() => io.list_names("data/images")) == ["web.1.kept"]
    expect read_file_bytes("data/images/web.1.kept") == source.memory()
  })
}

// ## Files that turn up

test "a name can't be moved while an image that the records don't know has it" {
  with_server(() => {
    backup = back_up_records()
    source = source_at("web", :taken_over)
    restore(backup)
    remove_file("data/images/web.1.img")
    start([])
    write_file("data/images/web.1.img", source.memory())
    expect ask("MOVE web 4 1000") == "ERROR already_here\n"
    expect ask("STATUS web") == "ERROR unknown\n" and image_of("web") == source.memory()
    expect ask("MOVE other 4 1000").starts_with("ACCEPTED 1\n")
  })
}

test "beside an unknown image, kept pages are neither resumed nor deleted" {
  with_server(() => {
    _ = partly_sent(3, 3)
    hang_up("web")
    for name in ["web.2.img", "db.1.img"] { write_file("data/images/{name}", "a machine") }
    request = each("DISCARD web", "DISCARD db", "RESUME web 3 1000", "MOVE web 3 1000")
    expect ask(request) == "ERROR already_here\n"
    expect image_files() == ["web.1.kept", "web.2.img"] and ask("STATUS web") == interrupted
  })
}

// Two names, one of which begins with the other.
type Twin = web | web_2

type AttemptNumber = Int where 0 <= it <= 3

data Stray { name: Twin, attempt: AttemptNumber }

fn Stray.file_name(self) -> Text { "{@name.name}.{@attempt}.img" }

fn Stray.is_intact(self) -> Bool { read_file("data/images/{@file_name()}") == "a machine" }

// Begins a move and hangs up. Returns the server's first line.
fn try_to_move(name: Str) -> Text {
  reply = ask("MOVE {name} 1 1000")
  wait(1s)
  reply.cut('\n').0
}

test "whatever images turn up, those that the records don't know are never touched" (
  abandoned: [Twin; 3],
  strays: List<Stray>,
) {
  with_server(() => {
    for name in abandoned { _ = try_to_move(name.name) }
    attempts = Twin.all.map(name => abandoned.count(it => it == name))
    unknown = strays.filter(it => not (1 <= it.attempt <= attempts[Int(it.name)]))
    for stray in strays { write_file("data/images/{stray.file_name()}", "a machine") }

    for name in Twin.all {
      status = ask("STATUS {name.name}")
      if unknown.any(it => it.name == name) {
        expect try_to_move(name.name) == "ERROR already_here"
        expect ask("STATUS {name.name}") == status
      } else {
        expect try_to_move(name.name) == "ACCEPTED {attempts[Int(name)] + 1}"
      }
    }

    if unknown.is_empty() {
      start([])
      expect not strays.any(it => it.is_intact())
    } else {
      send_sigterm()
      expect_refusal_to_start(unknown.map(it => it.file_name()))
      expect strays.all(it => it.is_intact())
    }
  })
}

test "files that aren't named like images are left alone" {
  with_server(() => {
    paths = ["notes.txt", "web.img", "Web.1.img", "web.1.img.bak"].map(it => "data/images/{it}")
    send_sigterm()
    for path in paths { write_file(path, "not an image") }
    start([])

    var source = FakeSource("web", 8)
    send_and_hang_up(source, source.begin(5s, "RESUME"))
    expect ask("DISCARD web") == "DISCARDED\n"
    expect source.run_round(source.begin(5s), []).starts_with("PAUSE ")
    expect source.finish() == "TAKEN_OVER 2\n"
    expect read_file_bytes("data/images/web.2.img") == source.memory()
    expect paths.all(path => read_file(path) == "not an image")
  })
}

// ## A folder that can't be used

test "a move ends with disk while the images' folder is gone" {
  with_server(() => {
    main_host().run_function(() => io.remove_tree("data/images"))
    expect first_lines("web", "MOVE web 8 5000").starts_with("ACCEPTED 1\nABANDONED 1 disk ")
    hang_up("web")

    main_host().run_function(() => io.make_folders("data/images"))
    var source = FakeSource("web", 8)
    request = source.begin(5s)
    expect_takeover(edit source, request, 2)
  })
}

test "no attempt begins while the images can't be listed" {
  with_server(() => {
    main_host().edit_disk(disk => disk.denied.push("data/images"))
    expect ask("MOVE web 4 1000") == "ERROR try_later\n" and ask("STATUS web") == "ERROR unknown\n"
  })
}
