fn span(first: Int, end: Int) -> Span { Span { first, end } }

fn sectors_read(start: Int, count: Int, size: Int, unit: Int) -> List<Span> {
  bytes = List.filled(count, u8(1))
  change = Edit { name: "a", start, bytes, size }
  change.edges(change.span(unit)).filter(edge => edge.count() > 0)
}

test sectors_read {
  512, 1024, 9000, 512   => []
  520, 10, 9000, 512     => [span(1, 2)]
  510, 10, 9000, 512     => [span(0, 2)]
  512, 10, 522, 512      => []
  520, 10, 9000, 4096    => [span(0, 8)]
  1000, 5000, 9000, 4096 => [span(0, 2), span(11, 16)]
  1000, 5000, 6500, 4096 => [span(0, 2), span(11, 13)]
  1000, 0, 1000, 4096    => []
}

type Place = Int where 0 <= it <= 10_000

test "an image is the file with the edit made" (old_size: Place, offset: Place, count: Place) {
  // What lies past the old end is arbitrary, and mustn't show.
  stored = List.filled_by(20_480, at => u8(at % 199 + 1))
  bytes = List.filled(count, u8(255))
  var expected = copy stored[..old_size]
  expected.grow_to(max(old_size, offset + count), 0)
  expected[offset..offset + count].copy_from(bytes)

  start = min(offset, old_size)
  change = Edit { name: "a", start, zeros: offset - start, bytes, size: expected.size }
  for unit in [512, 4096] {
    whole = change.span(unit)
    image = Image.new(change, whole, (first, edit into) => {
      into.copy_from(stored[first * 512..first * 512 + into.size])
    })

    var after = copy stored
    for sector in whole.first..whole.end {
      image.copy_to(sector, edit after[sector * 512..sector * 512 + 512])
    }

    expect after[..expected.size] == expected
  }
}
