import system { FakeDisk }
import ./kept
import ./machine { PageCount }

with Fs, Disk, FileInfo, FileControl = FakeDisk.new(),
  space.Promises = space.new(),
  priority.Priority = priority.new()

fn new_image(page_count: PageCount) -> Image {
  io.make_folders("images")
  var waiter = Waiter()
  create(
    "images",
    space.reserve("images", MoveId { name: "web", attempt: 1 }, page_count),
    edit waiter,
  )
}

fn page_of(byte: u8) -> List<u8> { List.filled(page_size, byte) }

fn stamp_of(version: u64, byte: u8) -> Stamp {
  Stamp { version, digest: sha256.sha256(page_of(byte)) }
}

type Small = Int where 0 <= it <= 2
type Arrival { number: Small, version: Small, byte: u8? }  // A ZERO has no byte.

test "in whatever order pages arrive, the file holds the newest of each" (arrivals: List<Arrival>) {
  var image = new_image(3)
  for arrival in arrivals {
    if arrival.byte is some(byte) {
      image.put(arrival.number, u64(arrival.version), page_of(byte))
    } else {
      image.put(arrival.number, u64(arrival.version), none)
    }
  }

  expected = [0, 1, 2].flat_map(number => {
    copies = arrivals.filter(it => it.number == number).sorted_by(it => it.version)
    page_of(copies.last()?.byte else 0)
  })

  expect io.read("images/web.1.img") == expected
}

test "an image is sealed only if its contents match the final list" {
  var image = new_image(2)
  image.put(0, 1, page_of('a'))
  image.put(1, 1, page_of('b'))
  image.add_final_entry(stamp_of(1, 'a'))
  last_byte: u8 = each('b', 'c')
  image.add_final_entry(stamp_of(1, last_byte))
  if last_byte == 'b' {
    expect image.seal().id.name == "web"
  } else {
    expect image.seal() fails Mismatch { number: 1 }
  }
}

test "a machine that won't fit on the disk is refused at once" {
  Fs.free_bytes = 10 * page_size
  expect new_image(11) fails io.Error { reason: :full, .. }
}

test "an inherited image has the pages that matched, and its share has only those of zeros" {
  io.make_folders("images")
  file = ImageFile { id: MoveId { name: "web", attempt: 1 }, extension: :kept }
  io.save(file.path_in("images"), concat([page_of('a'), page_of('b'), page_of(0)]))
  var waiter = Waiter()
  checked = kept.check(
    file.path_in("images"),
    [stamp_of(5, 'a'), stamp_of(0, 'c'), stamp_of(0, 0)],
    edit waiter,
  )
  share = space.reserve("images", MoveId { name: "web", attempt: 2 }, 3, written: 2)
  var image = inherit("images", share, file, checked)

  image.put(0, 4, page_of('x'))
  image.put(1, 0, page_of('c'))
  expect space.Promises.promise(1, page_size) is none
  for version in 1..3 { image.put(2, u64(version), page_of('d')) }
  expect space.Promises.promise(1, page_size) is not none

  expect io.list_names("images") == ["web.2.img"]
  expect io.read("images/web.2.img") == concat([page_of('a'), page_of('c'), page_of('d')])
}

test "a ZERO that needs no write leaves its space promised, for a PAGE that may follow" {
  var image = new_image(1)
  free_bytes = Fs.free_bytes
  image.put(0, 1, none)
  expect Fs.free_bytes == free_bytes and space.Promises.promise(1, page_size) is none
  image.put(0, 2, page_of(0))
  expect Fs.free_bytes == free_bytes - page_size
    and space.Promises.promise(1, page_size) is not none
}

test "a ZERO clears whatever a kept file had, even in a page that a crash cut short" {
  io.make_folders("images")
  file = ImageFile { id: MoveId { name: "web", attempt: 1 }, extension: :kept }
  io.save(file.path_in("images"), concat([page_of('a'), page_of('b'), page_of(0), "half a page"]))
  var waiter = Waiter()
  checked = kept.check(file.path_in("images"), List.filled(5, stamp_of(1, 'a')), edit waiter)
  share = space.reserve("images", MoveId { name: "web", attempt: 2 }, 5, written: 2)
  var image = inherit("images", share, file, checked)
  for number in 0..5 { image.put(number, 2, none) }
  expect io.read("images/web.2.img") == List.filled(5 * page_size, u8(0))
}
