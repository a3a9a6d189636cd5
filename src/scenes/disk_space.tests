// How moves share the disk.
import tasks
import server/scenarios { main_host, wait, write_bytes }
import ./fake_source { ask, FakeSource, open, send, with_zeros }
import ./server { image_of, with_server }
import ./steady_source { Neighbors, resume, SteadySource }
import ./steps {
  first_lines, first_pages, PageNumber, run_until_pause, send_every_page, Stop, stuck_source,
}

with scenarios

// The records take some of the disk too, so they get just under a page more.
fn leave_room_for(page_count: Int) {
  main_host().edit_disk(disk => { disk.free_bytes = page_count * 4_096 + 4_095 })
}

const no_room = "disk The image can't be saved (the disk is full)."

test "a move that doesn't fit beside another is abandoned at once, until that one has ended" {
  with_server(() => {
    leave_room_for(100_000)
    expect first_lines("a", "MOVE a 60000 1000") == "ACCEPTED 1\nSEND 1 0 1"
    expect first_lines("b", "MOVE b 60000 1000") == "ACCEPTED 1\nABANDONED 1 {no_room}"
    _ = ask("SETTLE a 1")
    expect write_bytes("a", "", 1s).is_closed()
    expect first_lines("b again", "MOVE b 60000 1000") == "ACCEPTED 2\nSEND 1 0 1"
  })
}

test "the pages that a move has written aren't counted twice" {
  set_time_limit(120s)
  with_server(() => {
    leave_room_for(100_000)
    var a = SteadySource(FakeSource("a", 60_000), 1m)
    a.answer()
    expect a.heard == "REPORT\n"
    var b = SteadySource(FakeSource("b", 30_000), 1m)
    expect b.heard == "SEND 1 0 1\n0 30000\n"
    expect b.run_to_end() == "TAKEN_OVER 1\n" and a.run_to_end() == "TAKEN_OVER 1\n"
  })
}

test "of several moves that ask at once, just as many are let in as the disk has room for" {
  with_server(() => {
    leave_room_for(10)
    replies =
      simulate(only: [], () => tasks.map_index(4, i => first_lines("{i}", "MOVE web-{i} 4 300")))
    expect replies.count(it => it.contains("SEND 1 ")) == 2
    expect replies.count(it => it.ends_with(no_room)) == 2
  })
}

test "a move that doesn't fit isn't kept waiting for another's pause" {
  with_server(() => {
    var neighbors = Neighbors(10s)
    neighbors.pause_one()
    leave_room_for(10)
    expect open("web", "MOVE web 11 300") == "ACCEPTED 1\nABANDONED 1 {no_room}\n"
  })
}

type Slot = Int where 0 <= it <= 2
type ImagePages = Int where 1 <= it <= 8

type ClientStop = Stop where it is :settle | :hang_up | :bad_line

// A move that ends with no stop is taken over.
type DiskStep = begin(ImagePages) | send(Slot, PageNumber) | end(Slot, ClientStop?)

test "a move is let in exactly when its whole image fits beside the others', and then it does" (
  steps: [DiskStep; 10],
) {
  with_server(() => {
    var room = 16, moving = List<FakeSource>()
    leave_room_for(room)
    for i, step in steps {
      match step {
        :begin(page_count) => {
          reply = first_lines("web-{i}", "MOVE web-{i} {page_count} 600000")
          expect reply.ends_with(if page_count <= room { "SEND 1 0 1" } else { no_room })
          if page_count > room { continue }
          room -= page_count
          moving.push(FakeSource("web-{i}", page_count))
        }
        :send(slot, number) => {
          source = moving.get(slot) else continue
          _ = write_bytes(source.name, source.pages([number % source.versions.size]), 100ms)
        }
        :end(slot, ending) => {
          if slot >= moving.size { continue }
          var source = moving.remove(slot)
          if ending is some(stop) {
            stop.apply(source.name)
            room += source.versions.size
          } else {
            send_every_page(source)
            expect source.report().starts_with("PAUSE ") and source.finish() == "TAKEN_OVER 1\n"
          }

          wait(11s)  // A pause holds up the others for at most 10 s.
        }
      }
    }

    for source in moving { send_every_page(source) }
  })
}

test "a settled move whose source isn't reading has freed its disk before the next attempt begins" {
  set_time_limit(120s)
  with_server(() => {
    leave_room_for(50_000)
    _stuck = stuck_source(SteadySource(FakeSource("web", 40_000), 10ms))
    began = Clock.monotonic()
    expect ask("SETTLE web 1").starts_with("ABANDONED 1 canceled ")
    expect first_lines("again", "MOVE web 40000 1000") == "ACCEPTED 2\nSEND 1 0 1"
    expect Clock.monotonic() - began < 1s
  })
}

test "kept pages take no promise of disk, aren't counted twice, and outlast a refusal" {
  set_time_limit(240s)
  with_server(() => {
    leave_room_for(100_000)
    machine = FakeSource("web", 60_000)
    var first = resume(machine, 1, 5s)
    for numbers in first_pages(50_000).chunks(100) { first.send(machine.pages(numbers)) }
    _ = take first
    wait(1s)

    expect first_lines("b", "MOVE b 45000 5000") == "ACCEPTED 1\nSEND 1 0 1"
    var second = resume(machine, 2, 5s)
    second.answer()
    expect second.heard == "ABANDONED 2 {no_room}\n"
    _ = ask("SETTLE b 1")
    expect write_bytes("b", "", 1s).is_closed()

    var third = resume(machine, 3, 5s)
    third.answer()
    expect third.heard == "SEND 1 0 1\n50000 10000\n"
    expect third.run_to_end() == "TAKEN_OVER 3\n"
  })
}

test "a machine of zeros keeps its share of the disk, since it may yet fill its pages" {
  with_server(() => {
    leave_room_for(10)
    var source = with_zeros("web", 8, first_pages(8))
    _ = source.begin(10m)
    send_every_page(source)
    expect first_lines("db", "MOVE db 3 1000").ends_with(no_room)
    expect first_lines("mail", "MOVE mail 2 1000").ends_with("SEND 1 0 1")
    source.write(first_pages(8))
    run_until_pause(edit source, source.report())
    expect source.finish() == "TAKEN_OVER 1\n" and image_of("web") == source.memory()
  })
}
