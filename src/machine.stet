// What a source says about the machine that it wants to move. The limits are this server's choices.

pub const page_size = 4_096
pub const max_pages = 1 << 24   // 64 GiB
pub const list_entry_size = 40  // a version and a digest

pub const zero_page: [u8; page_size] = [0; page_size]

// A name goes into a file's name, so it has no capitals, which some disks ignore.
pub type Name = Text where 1 <= it.size <= 64 and it.bytes.all(is_name_byte)

fn is_name_byte(byte: u8) -> Bool { byte is 'a'..='z' | '0'..='9' | '-' | '_' }

pub type PageCount = Int where 1 <= it <= max_pages
pub type Downtime = Duration where 1ms <= it <= 10m

// Which request begins an attempt. Only one that RESUME began keeps its pages if it's abandoned.
pub type Verb = move | resume

pub data Machine { name: Name, page_count: PageCount, downtime: Downtime }
