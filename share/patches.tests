// Each item is a byte and its mark, so fields of every kind begin anywhere, and even overlap.
fn image(base: u32, items: [(u8, u8)]) -> Image {
  Image { base, bytes: items.map(item => item.0), marks: items.map(item => item.1 % 7) }
}

fn without_fields(bytes: [u8]) -> Image { image(0, bytes.map(byte => (byte, u8(0)))) }

// Turns any numbers into moves that fit both images, and that have nothing to do with their bytes.
fn wild_moves(numbers: [(u8, u8, u8)], old_size: Size, new_size: Size) -> List<Move> {
  var moves = List<Move>(), end = 0
  for (gap, place, length) in numbers {
    from = min(end + gap % 4, old_size)
    to = Int(place) % (new_size + 1)
    size = min(Int(length), min(old_size - from, new_size - to))
    moves.push(Move { from, to, size })
    end = from + size
  }

  moves
}

test "a patch, worked by hand" {
  source = image(0x10, [(0xeb, 0), (0, 3), (0xc3, 0)])
  wanted = image(0x10, [(0xeb, 0), (1, 3), (0x90, 0), (0xc3, 0)])
  moves = [Move { from: 0, to: 0, size: 2 }, Move { from: 2, to: 3, size: 1 }]

  // The jump is predicted, so the only correction is the byte that was added.
  expect make(source, wanted, moves) == [0x10, 4, 6, 0, 0, 2, 0, 2, 1, 3, 2, 1, 0x90, 0]
}

test "a patch is exact whatever the moves are" (
  bases: (u32, u32),
  before: List<(u8, u8)>,
  after: List<(u8, u8)>,
  numbers: List<(u8, u8, u8)>,
) {
  (source, wanted) = (image(bases.0, before), image(bases.1, after))
  patch = make(source, wanted, wild_moves(numbers, before.size, after.size))
  expect apply(source, patch) == wanted
}

test "a patch that's cut short is refused" {
  source = without_fields("abcdef")
  patch = make(source, without_fields("defXabc"), [Move { from: 0, to: 4, size: 3 }])
  expect apply(source, patch[..each(0..patch.size)]) is none
}

test "a move outside either image is refused" {
  source = without_fields("abc")
  expect apply(source, [0, 3, 3, 0, 0, 3, 0, 0]) == source
  expect apply(source, [0, 3, 3, 1, 0, 3, 0, 0]) is none
  expect apply(source, [0, 3, 3, 0, 2, 3, 0, 0]) is none
  expect apply(source, [0, 3, 3, 0, 1, 3, 0, 0]) is none
}

test "a patch can't ask for more than the largest image" {
  expect apply(without_fields("abc"), [0, 0x81, 0x80, 0x80, 0x10, 0, 0, 0]) is none
}
