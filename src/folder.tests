import sim
import system { FakeDisk }
import ./throttle { RateLimit, Throttle }

with Fs, Disk, FileInfo, FileControl = FakeDisk.new()

type PieceSize = Int where 1 <= it <= 600
type PieceSizes = List<PieceSize> where 1 <= it.size <= 5

// Saves the contents in pieces that go round the given sizes, and returns how long that took.
fn save_in_pieces(
  folder: LockedFolder,
  number: FileNumber,
  contents: [u8],
  sizes: PieceSizes,
) -> Duration {
  start = Clock.monotonic()
  folder.save_file(number, add => {
    var rest = contents
    while not rest.is_empty() {
      for size in sizes {
        piece = rest.first_items(size)
        add(piece)
        rest = rest[piece.size..]
      }
    }
  }) catch e {
    panic("{e}")
  }

  Clock.monotonic() - start
}

test "two files get half of the rate each, whatever pieces their bytes come in" (
  one: PieceSizes,
  other: PieceSizes,
) {
  sim.set_max_delay(0ms)
  folder = Folder("d").lock()
  contents = List.filled_by(2050, i => u8.wrap(i * 7))
  with Throttle = RateLimit.new(10_000, Clock.monotonic()) {
    (first, second) = tasks.all(
      () => save_in_pieces(folder, 1, contents, one),
      () => save_in_pieces(folder, 2, contents, other),
    )

    // Together they take 410 ms, and a turn is 10 ms.
    expect 400ms <= min(first, second) and max(first, second) == 410ms
  }

  expect io.read("d/00000001.readings") == contents and io.read("d/00000002.readings") == contents
}
