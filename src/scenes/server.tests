// Starts the real server for a scene, and looks at its disk. Its network, disk and clock are
// simulated.
import server/scenarios { main_host, read_file_bytes }
import ../main
import ./fake_source { FakeSource, token }

pub fn with_server(scenario: fn()) {
  scenarios.run(
    main.main,
    settings: ["TOKENS=old-center:{token}", "--listen", "127.0.0.1:8090"],
    scenario,
  )
}

pub fn image_of(name: Str) -> List<u8>? { read_file_bytes("data/images/{name}.1.img") }

// The files that have any of "web"'s pages.
pub fn image_files() -> List<Text> {
  paths = main_host().edit_disk(disk => disk.files.keys())
  paths.filter_map(path => path.strip_prefix("data/images/web.").map(it => "web.{it}")).sorted()
}

pub fn expect_only_image(source: FakeSource, attempt: Int) {
  expect image_files() == ["web.{attempt}.img"]
  expect read_file_bytes("data/images/web.{attempt}.img") == source.memory()
}
