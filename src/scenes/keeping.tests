// When an attempt's pages are kept, and when they're deleted.
import sim
import tasks
import server/scenarios {
  close, main_host, power_loss, read_file_bytes, set_disk_fault, start, wait, write_bytes,
}
import ./fake_source { ask, FakeSource, open, requested_pages, send, token, with_zeros }
import ./server { expect_only_image, image_files, with_server }
import ./steps {
  bring_to, expect_takeover, first_lines, first_pages, hang_up, interrupted, partly_sent, relist,
  send_and_hang_up, send_and_stall, send_every_page, settle_latest, source_with_kept_pages, Stage,
  Stop,
}

with scenarios

// ## Keeping

test "wherever and however a RESUME is abandoned, the page that it got is kept" {
  with_server(() => {
    stage = each(Stage.all[2..])
    stop = each(Stop.settle, :hang_up, :silence(11m), :shutdown, :crash)
    if stage is :sealing and stop is :hang_up | :silence(_) { return }  // It has sent its COMMIT.
    bring_to(stage, "RESUME")
    stop.apply()
    wait(15s)
    if not scenarios.program_is_running() { start([]) }
    expect ask("STATUS web").starts_with("ABANDONED 1 ") and image_files() == ["web.1.kept"]
    expect read_file_bytes("data/images/web.1.kept") == FakeSource("web", 1).memory()
  })
}

test "kept pages outlast a power failure, and never expire" {
  with_server(() => {
    source = partly_sent(3, 3)
    hang_up("web")
    power_loss()
    start([])
    scenarios.move_clock(scenarios.day * 4_000)
    start([])
    expect read_file_bytes("data/images/web.1.kept") == source.memory()
    expect ask("STATUS web") == interrupted
  })
}

test "a RESUME that got no page keeps nothing" {
  with_server(() => {
    _ = partly_sent(3, 0)
    hang_up("web")
    expect image_files() == []
    expect open("web", "RESUME web 4 1000") == "ACCEPTED 2\nSEND 1 0 1\n0 4\n"
  })
}

test "a MOVE deletes the kept pages, and keeps none of its own" {
  with_server(() => {
    source = partly_sent(1_024, 900)
    hang_up("web")
    expect source.begin(1s) == "ACCEPTED 2\nSEND 1 0 1\n0 1024\n"
    expect image_files() == ["web.2.img"]
    send_every_page(source)
    hang_up("web")
    expect image_files() == []
    expect source.begin(1s, "RESUME") == "ACCEPTED 3\nSEND 1 0 1\n0 1024\n"
  })
}

test "a RESUME that got only ZEROs keeps them" {
  with_server(() => {
    source = with_zeros("web", 8, first_pages(8))
    send_and_hang_up(source, source.begin(5s, "RESUME"))
    expect read_file_bytes("data/images/web.1.kept") == source.memory()
    expect relist(source, 2) == "SEND 1 0 1\n0 1\n"
  })
}

// ## Discarding

test "a DISCARD deletes the kept pages, and nothing else" {
  with_server(() => {
    _ = partly_sent(1_024, 900)
    hang_up("web")
    expect ask("RESUME web 2048 1000") == "ERROR wrong_size\n"
    for _ in 0..2 {
      expect ask("DISCARD web") == "DISCARDED\n" and image_files() == []
    }

    expect ask("STATUS web") == interrupted and ask("SETTLE web 1") == interrupted

    var source = FakeSource("web", 2_048)
    request = source.begin(1s, "RESUME")
    expect request == "ACCEPTED 2\nSEND 1 0 1\n0 2048\n"
    expect ask("DISCARD web") == "ERROR already_moving\n"
    expect_takeover(edit source, request, 2)
    expect ask("DISCARD web") == "ERROR already_here\n"
    expect_only_image(source, 2)
    expect ask("DISCARD nobody") == "ERROR unknown\n"
  })
}

test "a DISCARD works on a full disk, lasts, and spares a name that begins with its own" {
  with_server(() => {
    _ = partly_sent(3, 3)
    twin = FakeSource("web_2", 3)
    _ = twin.begin(1s, "RESUME")
    send_every_page(twin)
    for connection in ["web", "web_2"] { hang_up(connection) }
    set_disk_fault(:full, optional: true)
    expect ask("DISCARD web") == "DISCARDED\n"
    power_loss()
    set_disk_fault(:ok)
    start([])
    expect image_files() == [] and read_file_bytes("data/images/web_2.1.kept") == twin.memory()
  })
}

test "a request straight after a SETTLE waits for the pages that are still being synced" {
  with_server(() => {
    _ = partly_sent(1, 1)
    set_disk_fault(:slow(2s))
    expect ask("SETTLE web 1").starts_with("ABANDONED 1 canceled ")
    set_disk_fault(:ok)
    expect image_files() == ["web.1.img"]
    (request, reply, left) = each(
      ("DISCARD web", "DISCARDED\n", 0),
      ("MOVE web 1 1000", "ACCEPTED 2\n", 0),
      ("RESUME web 1 1000", "ACCEPTED 2\nLIST\n", 1),
    )
    expect ask(request).starts_with(reply)
    wait(15s)
    expect image_files() == List.filled(left, "web.1.kept")
  })
}

test "a DISCARD that races two RESUMEs never takes pages from the one that's accepted" {
  with_server(() => {
    var source = partly_sent(3, 2)
    close("web")
    _ = ask("SETTLE web 1")
    requests = ["DISCARD web", "RESUME web 3 5000", "RESUME web 3 5000"]
    replies = simulate(only: [], () => tasks.map_index(3, i => {
      wait(sim.one_of([0ms, 4ms, 20ms]))
      open("{i}", requests[i])
    }))

    winner = if replies[1].starts_with("ACCEPTED") { 1 } else { 2 }
    expect replies[3 - winner] == "ERROR already_moving\n"
    if replies[0] == "DISCARDED\n" {
      expect replies[winner] == "ACCEPTED 2\nSEND 1 0 1\n0 3\n"
    } else {
      expect replies[0] == "ERROR already_moving\n" and replies[winner] == "ACCEPTED 2\nLIST\n"
      expect send("{winner}", source.list()) == "SEND 1 0 1\n2 1\n"
    }

    pages = source.pages(if replies[0] == "DISCARDED\n" { first_pages(3) } else { [2] })
    expect send("{winner}", concat([pages, "SENT\n"])) == "REPORT\n"
    expect send("{winner}", source.take_changes()).starts_with("PAUSE ")
    expect send("{winner}", concat([source.final_list(), "COMMIT\n"])).ends_with("TAKEN_OVER 2\n")
    expect_only_image(source, 2)
  })
}

// ## On a failing disk

test "if writing or syncing its pages fails, an attempt keeps none, even of those it inherited" {
  with_server(() => {
    var source = source_with_kept_pages()
    request = relist(source, 2)
    (fault, ending) = each((scenarios.DiskFault.full, "SENT\n"), (:error, "SENT\n"), (:error, ""))
    set_disk_fault(fault)
    _ = write_bytes("web", concat([source.pages(requested_pages(request)), ending]), 1s)
    hang_up("web")
    set_disk_fault(:ok)
    wait(15s)
    expect image_files() == []
    expect source.begin(1s, "RESUME") == "ACCEPTED 3\nSEND 1 0 1\n0 3\n"
  })
}

test "pages aren't kept if a sync fails after a SETTLE has cut it short" {
  with_server(() => {
    _ = partly_sent(1, 1)
    send_and_stall("SENT\n")
    set_disk_fault(:error_after(1))  // The SETTLE's own record is saved.
    expect ask("SETTLE web 1").starts_with("ABANDONED 1 canceled ")
    set_disk_fault(:ok)
    expect first_lines("again", "RESUME web 1 1000") == "ACCEPTED 2\nSEND 1 0 1"
  })
}

test "pages whose sync failed aren't resumed from, even if they can't be deleted at first" {
  with_server(() => {
    source = partly_sent(3, 3)
    main_host().edit_disk(disk => {
      disk.failing_syncs = 1
      disk.denied.push("data/images/web.1.img")
    })

    expect source.send("SENT\n").starts_with("ABANDONED 1 disk ")
    _ = ask("SETTLE web 1")
    expect write_bytes("again", "AUTH {token}\nRESUME web 3 1000\n", 5s).bytes() == ""
    main_host().edit_disk(disk => disk.denied.clear())
    expect first_lines("again", "") == "ACCEPTED 2\nSEND 1 0 1"
  })
}

test "kept pages that can't be read, or whose takeover can't be recorded, are still kept" {
  with_server(() => {
    var source = source_with_kept_pages()
    is_unreadable = each(true, false)
    if is_unreadable {
      main_host().edit_disk(disk => disk.denied.push("data/images/web.1.kept"))
      expect relist(source, 2).starts_with("ABANDONED 2 disk ")
      main_host().edit_disk(disk => disk.denied.clear())
    } else {
      expect source.run_round(relist(source, 2, 1m), []).starts_with("PAUSE ")
      expect source.send(source.final_list()) == "FINISH 0\n"
      set_disk_fault(:full)
      _ = write_bytes("web", "COMMIT\n", 3s)
      set_disk_fault(:ok)
    }

    wait(15s)
    hang_up("web")
    expect ask("STATUS web").starts_with("ABANDONED 2 disk ")
    expect relist(source, 3)
      == if is_unreadable { "SEND 1 0 1\n2 1\n" } else { "SEND 1 0 1\n0 1\n" }
  })
}

test "a RESUME whose image can't be made keeps nothing" {
  with_server(() => {
    main_host().edit_disk(disk => { disk.max_file_size = 1 << 20 })
    expect first_lines("web", "RESUME web 1024 1000").starts_with("ACCEPTED 1\nABANDONED 1 disk ")
    hang_up("web")
    expect image_files() == []
  })
}

test "kept pages that couldn't be renamed can still be resumed from or discarded" {
  with_server(() => {
    source = partly_sent(3, 2)
    main_host().edit_disk(disk => disk.denied.push("data/images/web.1.kept"))
    hang_up("web")
    expect image_files() == ["web.1.img"]
    if each(true, false) {
      expect relist(source, 2) == "SEND 1 0 1\n2 1\n"
    } else {
      expect ask("DISCARD web") == "DISCARDED\n" and image_files() == []
    }
  })
}

test "a DISCARD that can't delete the pages says so, and they can still be resumed from" {
  with_server(() => {
    source = source_with_kept_pages()
    main_host().edit_disk(disk => disk.denied.push("data/images/web.1.kept"))
    expect ask("DISCARD web") == "ERROR try_later\n"
    main_host().edit_disk(disk => disk.denied.clear())
    expect relist(source, 2) == "SEND 1 0 1\n2 1\n"
  })
}

test "wherever the server crashes or loses power, the inherited pages are still kept" {
  with_server(() => {
    source = source_with_kept_pages()
    simulate(only: [:crash, :power_loss], () => {
      if source.begin(5s, "RESUME").ends_with("LIST\n") { _ = source.send(source.list()) }
      _ = write_bytes("web", "HELLO\n", 1s)
    })

    (attempt, _) = settle_latest()
    expect relist(source, attempt + 1) == "SEND 1 0 1\n2 1\n"
  })
}
