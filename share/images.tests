import ./addresses { FieldKind }

fn zeros(size: Size) -> List<u8> { List.filled(size, u8(0)) }

test "a field table, worked by hand" {
  var marks = zeros(40)
  (marks[0], marks[4], marks[30]) = (1, 3, 5)
  image = Image { base: 0x100, bytes: zeros(40), marks }
  expect image.field_table() == [0x80, 0x02, 1, 4 * 8 + 3, 0xd5, 0x01]
}

test "a field table reads back" (base: u32, fields: List<(u8, FieldKind)>) {
  var marks = List<u8>()
  for (gap, kind) in fields { marks += zeros(gap) + [kind.mark] + zeros(kind.width - 1) }

  image = Image { base, bytes: zeros(marks.size), marks }
  expect with_field_table(image.bytes, image.field_table()) == image
}

test "a table that doesn't suit the image is refused" {
  expect with_field_table(zeros(4), [0, 1]) is not none
  expect with_field_table(zeros(4), []) is none
  expect with_field_table(zeros(4), [0, 0x81]) is none   // cut short
  expect with_field_table(zeros(4), [0, 6]) is none      // no such kind
  expect with_field_table(zeros(4), [0, 8 + 1]) is none  // past the end

  last_address: List<u8> = [0xff, 0xff, 0xff, 0xff, 0xff, 0xff, 0xff, 0xff, 0xff, 0x01]
  expect with_field_table(zeros(1), last_address) is not none
  expect with_field_table(zeros(2), last_address) is none
}
