import system { FakeDisk }

with Fs, Disk, FileInfo, FileControl = FakeDisk.new(), priority.Priority = priority.new()

type Small = Int where 0 <= it <= 2

// A page that's all zeros but its last byte.
fn page_of(byte: Small) -> List<u8> { List.filled(page_size - 1, u8(0)) + [u8(byte)] }

data Page { on_disk: Small, listed: Small, version: u64 }

test "a kept page is used exactly when it's whole and has the listed digest" (
  machine: [Page; 4],
  lost_bytes: u16,
) {
  bytes = machine[..].flat_map(page => page_of(page.on_disk))
  size = bytes.size - each(0, 1, lost_bytes % (bytes.size + 1))
  io.save("web.1.kept", bytes[..size])
  list = machine[..].map(page => Stamp {
    version: page.version,
    digest: sha256.sha256(page_of(page.listed)),
  })

  var waiter = Waiter()
  checked = check("web.1.kept", list, edit waiter)
  for number, page in machine {
    is_whole = 4_096 * (number + 1) <= size
    is_used = is_whole and page.on_disk == page.listed
    expect checked.pages.held[number] == if is_used { some(list[number]) } else { none }
    expect checked.is_written[number] == (is_whole and page.on_disk != 0)
  }
}
