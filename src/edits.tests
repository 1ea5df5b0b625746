import random

fn span(first: Int, end: Int) -> Span { Span { first, end } }

fn sectors_read(start: Int, count: Int, size: Int, unit: Int) -> List<Span> {
  bytes = List.filled(count, u8(1))
  change = writing_at("a", size, start, bytes)
  change.edges(change.spans(unit)[0]).list()
}

test sectors_read {
  512, 1024, 9000, 512   => []
  520, 10, 9000, 512     => [span(1, 2)]
  510, 10, 9000, 512     => [span(0, 2)]
  512, 10, 522, 512      => []
  520, 10, 9000, 4096    => [span(0, 8)]
  1000, 5000, 9000, 4096 => [span(0, 2), span(11, 16)]
  1000, 5000, 6500, 4096 => [span(0, 2), span(11, 13)]
  1000, 0, 1000, 4096    => []
}

type Place = Int where 0 <= it <= 10_000

test "an image is the file with the edit made" (old_size: Place, offset: Place, count: Place) {
  // What lies past the old end is arbitrary, and mustn't show.
  stored = List.filled_by(20_480, at => u8(at % 199 + 1))
  bytes = List.filled(count, u8(255))
  var expected = copy stored[..old_size]
  expected.grow_to(max(old_size, offset + count), 0)
  expected[offset..offset + count].copy_from(bytes)

  start = min(offset, old_size)
  change = Edit("a", old_size, expected.size, Splice { start, zeros: offset - start, bytes })
  for unit in [512, 4096] { expect made(change, stored, unit) == expected }
}

// Writes the edit's images over what's stored, a sector at a time.
fn made(change: Edit, stored: [u8], unit: Int) -> List<u8> {
  var after = copy stored
  for whole in change.spans(unit) {
    image = Image.new(change, whole, (first, edit into) => {
      into.copy_from(stored[first * 512..first * 512 + into.size])
    })

    for sector in whole.first..whole.end {
      image.copy_to(sector, edit after[sector * 512..sector * 512 + 512])
    }
  }

  after[..change.size]
}

fn zeroing(ranges: [(Int, Int)], size: Int) -> Edit {
  splices = ranges.map(((start, zeros)) => Splice { start, zeros })
  Edit { name: "a", old_size: size, size, splices }
}

test "splices share a span unless an untouched sector or block lies between them" {
  change = zeroing([(0, 10), (100, 10), (600, 10), (1600, 10), (9000, 10)], 9500)
  expect change.spans(512) == [span(0, 2), span(3, 4), span(17, 18)]
  expect change.spans(4096) == [span(0, 8), span(16, 19)]
}

test "no sector is read twice, and none that adjoining splices fill" {
  expect zeroing([(0, 100), (100, 412)], 9000).edges(span(0, 1)).list() == []
  rows = List.filled_by(20, row => (320 * row, 40))
  expect zeroing(rows, 9000).edges(span(0, 12)).list() == [span(0, 10), span(10, 12)]
}

test "an image has every splice, and the old bytes between them" (seed: u32) {
  var rng = random.new(seed), ranges = List<(Int, Int)>(), at = 0
  stored = List.filled_by(102_400, index => u8(index % 199 + 1))
  var expected = copy stored
  for _ in 0..rng.below(10) {
    start = at + rng.below([1, 100, 5000][rng.below(3)])
    at = start + 1 + rng.below([100, 5000][rng.below(2)])
    ranges.push((start, at - start))
    expected[start..at].fill(0)
  }

  for unit in [512, 4096] {
    expect made(zeroing(ranges, stored.size), stored, unit) == expected
  }
}
