// A firmware image together with the positions of its address fields, and the compact table in
// which a device keeps those positions.
must not panic

import cursor
import leb128
import ./addresses
import ./files

// `base` is the address of the first byte. Where a field begins, `marks` has its kind's mark, and
// elsewhere it has 0. So fields can be moved and corrected in the same way as the bytes are.
pub data Image { base: u64, bytes: List<u8>, marks: List<u8> }
  where marks.size == bytes.size and fits_in_memory(base, bytes.size)

pub fn fits_in_memory(base: u64, size: Size) -> Bool {
  size <= files.max_size and i128(base) + size <= 1 << 64
}

// The table is a run of varints: the base, and then one for each field. That has the distance from
// the start of the previous field, times 8, plus the mark.
pub fn Image.field_table(self) -> List<u8> {
  var table = List<u8>(), previous: Size = 0
  leb128.put(edit table, @base)
  for at, mark in @marks {
    kind = addresses.kind_with_mark(mark) else continue
    leb128.put(edit table, u64(8 * (at - previous) + kind.mark))
    previous = at
  }

  table
}

// Returns none if the table is damaged, or doesn't suit an image of this size.
pub fn with_field_table(take bytes: List<u8>, table: [u8]) -> Image? {
  var input = cursor.new(table), marks = List.filled(bytes.size, u8(0)), at: Size = 0
  base = input.varint() catch _ { return none }
  if not fits_in_memory(base, bytes.size) { return none }

  while not input.is_at_end() {
    entry = input.varint_size() catch _ { return none }
    kind = try addresses.kind_with_mark(u8(entry % 8))
    if entry / 8 + kind.width > marks.size - at { return none }
    at += entry / 8
    marks[at] = kind.mark
  }

  Image { base, bytes, marks }
}
