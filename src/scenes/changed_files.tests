// A move's file that another program changes.
import file_details
import io
import system
import tasks
import server/scenarios { main_host, read_file_bytes, remove_file, wait, write_bytes, write_file }
import ./fake_source { ask, FakeSource, requested_pages, with_zeros }
import ./server { image_files, with_server }
import ./steady_source { resume, SteadySource }
import ./steps {
  expect_takeover, first_pages, hang_up, PageNumber, relist, send_and_hang_up, send_every_page,
  source_in_check,
}

with scenarios

const changed_file = "disk The image can't be saved (another program changed it)."

// Keeps the file itself, as `truncate` does.
fn resize_file(name: Str, size: Int) {
  main_host().run_function(() => io.open_to_write("data/images/{name}").resize(size))
}

test "an image that's cut short isn't taken over, even if a page brings it back to its size" {
  with_server(() => {
    (moment, writes) = each(("REPORT", List<Int>()), ("PAUSE", []), ("FINISH", []), ("REPORT", [7]))
    var source = SteadySource(FakeSource("web", 8), 5s)
    while not source.heard.starts_with(moment) { source.answer() }
    resize_file("web.1.img", 4_096)
    source.machine.write(writes)
    expect source.run_to_end() == "ABANDONED 1 {changed_file}\n"
    wait(1s)
    expect ask("STATUS web") == source.heard and image_files() == []

    var again = FakeSource("web", 8)
    request = again.begin(5s)
    expect_takeover(edit again, request, 2)
  })
}

test "a touch ends a move, and the pages that it keeps can still be resumed from" {
  with_server(() => {
    var source = FakeSource("web", 8)
    _ = source.begin(5s, "RESUME")
    send_every_page(source)
    main_host().run_function(() => {
      now = system.FileTime.of(Clock.now())
      file_details.set_times("data/images/web.1.img", now, now)
    })

    expect source.report().starts_with("PAUSE ")
    expect source.finish() == "ABANDONED 1 {changed_file}\n"
    hang_up("web")
    expect image_files() == ["web.1.kept"]

    request = relist(source, 2, 5s)
    expect request == "SEND 1 0 1\n0 1\n"
    expect_takeover(edit source, request, 2)
  })
}

// Puts another file in its place, as `mv` does.
fn replace_file(name: Str, contents: [u8]) {
  write_file("data/copy", contents)
  main_host().run_function(() => io.rename("data/copy", "data/images/{name}", durable: false))
}

test "a kept file that's replaced by an older copy during its check isn't taken over" {
  with_server(() => {
    var machine = with_zeros("web", 4_096, first_pages(4_096).filter(number => number % 10 >= 3))
    send_and_hang_up(machine, machine.begin(5s, "RESUME"))
    older = read_file_bytes("data/images/web.1.kept") else panic("the pages were kept")
    machine.write(first_pages(20))
    send_and_hang_up(machine, relist(machine, 2, 5s))

    // Each of the check's 64 reads takes 2 ms.
    var source = resume(machine, 3, 5s)
    source.send(machine.list())
    _ = tasks.sleep(50ms)
    replace_file("web.2.kept", older)
    source.listen()
    expect source.run_to_end() == "ABANDONED 3 {changed_file}\n"

    // The next attempt checks the copy afresh.
    wait(1s)
    request = relist(machine, 4, 5s)
    expect first_pages(20).all(number => requested_pages(request).has(number))
    expect_takeover(edit machine, request, 4)
  })
}

type Damage = cut | cut_and_regrown | copied_over | replaced | moved_away | deleted

type ShortSize = Int where 0 <= it < 8 * 4_096

// Does this to the one file that "web" has. One that's cut keeps `size` bytes.
fn damage_file(damage: Damage, size: ShortSize) {
  [name] = image_files() else panic("it has {image_files()}")
  path = "data/images/{name}"
  other = List.filled(read_file_bytes(path)?.size else 0, u8('x'))
  match damage {
    :cut => resize_file(name, size)
    :cut_and_regrown => {
      resize_file(name, size)
      resize_file(name, other.size)
    }
    :copied_over => main_host().run_function(() => {
      file = io.open_to_write("data/images/{name}")
      file.resize(0)
      file.write_at(0, other)
    })
    :replaced => replace_file(name, other)
    :moved_away => main_host().run_function(() => io.rename("data/images/{name}", "data/elsewhere"))
    :deleted => remove_file(path)
  }
}

type MessageCount = Int where 0 <= it <= 13

test "whenever and however its file is cut short or replaced, a move ends with disk" (
  size: ShortSize,
  after_messages: MessageCount,
  first_page: PageNumber,
  changed: PageNumber,
  is_resumed: Bool,
  zeros: [PageNumber; 2],
) {
  with_server(() => {
    var source = with_zeros("web", 8, zeros[..].map(it => it))
    if is_resumed {
      send_and_hang_up(source, source.begin(10m, "RESUME"))
      source.write([0])  // A first round of one ZERO would be followed by another.
      expect relist(source, 2, 10m) == "SEND 1 0 1\n0 1\n"
    } else {
      _ = source.begin(10m)
    }

    var messages = first_pages(8).map(i => source.pages([(first_page + i) % 8]))
    source.write([changed])
    messages += [concat(["SENT\n"]), concat([source.take_changes()]), source.final_list()]
    messages += [source.pages([changed]), source.pages([first_page]), concat(["COMMIT\n"])]

    var heard = write_bytes("web", messages[..after_messages].join([]), 1s).bytes().utf8_lossy()
    wait(1s)
    damage_file(each(Damage.all), size)
    heard += write_bytes("web", messages[after_messages..].join([]), 1s).bytes().utf8_lossy()
    wait(1s)
    ending = ask("STATUS web")
    expect ending.starts_with("ABANDONED {if is_resumed { 2 } else { 1 }} disk ")
    expect heard.ends_with(ending)
  })
}

test "however a kept file is cut short or replaced during its check, the move ends with disk" {
  with_server(() => {
    var source = source_in_check()
    damage_file(each(Damage.all), 4_096)
    source.listen()
    expect source.run_to_end().starts_with("ABANDONED 2 disk ")
  })
}
