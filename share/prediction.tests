// Returns an image with fields at these offsets, each given by its kind's name.
fn image(base: u64, bytes: [u8], fields: [(Size, Str)]) -> Image {
  var marks = List.filled(bytes.size, u8(0))
  for (at, name) in fields {
    marks[at] = addresses.FieldKind.from_name(name)?.mark else panic("no such kind")
  }

  Image { base, bytes: copy bytes, marks }
}

// A caller at 0 has a jump and a pointer to a callee at 6, which jumps back.
fn two_functions() -> Image {
  image(0x1000, [0xeb, 4, 0x06, 0x10, 0, 0, 0xeb, 0xf8], [(1, "rel8"), (2, "abs32"), (7, "rel8")])
}

fn callee_moved_by(distance: Offset) -> Image {
  moves = [Move { from: 0, to: 0, size: 6 }, Move { from: 6, to: 6 + distance, size: 2 }]
  predict(two_functions(), moves, 0x1000, 8 + distance)
}

test "jumps and pointers follow a function that moves" {
  expect callee_moved_by(2) == image(
    0x1000,
    [0xeb, 6, 0x08, 0x10, 0, 0, 0xff, 0xff, 0xeb, 0xf6],
    [(1, "rel8"), (2, "abs32"), (9, "rel8")],
  )
}

test "functions may change places" {
  moves = [Move { from: 0, to: 2, size: 6 }, Move { from: 6, to: 0, size: 2 }]
  expect predict(two_functions(), moves, 0x1000, 8).bytes == [0xeb, 0, 0xeb, 0xfc, 0, 0x10, 0, 0]
}

test "a jump that would overflow keeps its old bytes" {
  expect callee_moved_by(123).bytes[..6] == [0xeb, 127, 0x81, 0x10, 0, 0]
  expect callee_moved_by(124).bytes[..6] == [0xeb, 4, 0x82, 0x10, 0, 0]
}

test "a new base changes pointers and not jumps, unless the pointer would overflow" {
  whole = [Move { from: 0, to: 0, size: 8 }]
  expect predict(two_functions(), whole, 0xffff_fff9, 8).bytes
    == [0xeb, 4, 0xff, 0xff, 0xff, 0xff, 0xeb, 0xf8]
  expect predict(two_functions(), whole, 0xffff_fffa, 8).bytes == two_functions().bytes
}

test "an address outside the image stays where it is" {
  source = image(0x1000, [0xeb, 0x7e, 0, 0, 0xe0, 0xfe], [(1, "rel8"), (2, "abs32")])
  expect predict(source, [Move { from: 0, to: 1, size: 6 }], 0x1000, 7).bytes
    == [0xff, 0xeb, 0x7d, 0, 0, 0xe0, 0xfe]
}

test "a field that a move cuts short is only copied" {
  expect predict(two_functions(), [Move { from: 0, to: 0, size: 4 }], 0x2000, 4).bytes[2..]
    == [0x06, 0x10]
}
