// A firmware image together with the positions of its address fields, and the compact table in
// which a device keeps those positions.
must not panic

import cursor
import leb128
import ./addresses { width_of }
import ./files

// `base` is the address of the first byte. Where a field begins, `marks` has its kind's mark, and
// elsewhere it has 0. So fields can be moved and corrected in the same way as the bytes are.
pub data Image { base: u64, bytes: List<u8>, marks: List<u8> }
  where marks.size == bytes.size and fits_in_memory(base, bytes.size)

pub fn fits_in_memory(base: u64, size: Size) -> Bool {
  size <= files.max_size and i128(base) + size <= 1 << 64
}

// The table is a run of varints: the base, and then one for each field. That has the distance from
// the start of the previous field, times 8, plus the mark.
pub fn Image.field_table(self) -> List<u8> {
  claim result == table_of(@base, @marks)

  var table = List<u8>(), previous: Size = 0
  leb128.put(edit table, @base)
  for at, mark in @marks {
    invariant previous <= at and table + entries(@marks, at, previous) == table_of(@base, @marks)

    kind = addresses.kind_with_mark(mark) else continue
    leb128.put(edit table, u64(8 * (at - previous) + kind.mark))
    previous = at
  }

  table
}

// Returns none if the table is damaged, or doesn't suit an image of this size.
pub fn with_field_table(take bytes: List<u8>, table: [u8]) -> Image? {
  // **A field table reads back,** so a device patches the very fields that the server has.
  claim every image: Image {
    if is_table_for(table, image) and image.bytes == old bytes { result == image }
  }

  var input = cursor.new(table), marks = List.filled(bytes.size, u8(0)), at: Size = 0
  base = input.varint() catch _ { return none }
  if not fits_in_memory(base, bytes.size) { return none }

  spec var next = 0
  while not input.is_at_end() {
    // The marks before `next` are the image's, and what's left of the table has the rest.
    invariant at <= next <= at + 1 and next <= marks.size == bytes.size
    invariant every i in next..marks.size { marks[i] == 0 }
    invariant every image: Image {
      if is_table_for(table, image) and image.bytes == bytes {
        input.rest == entries(image.marks, next, at) and marks[..next] == image.marks[..next]
      }
    }

    prove every image: Image {
      if is_table_for(table, image) and image.bytes == bytes {
        begins_with_next_field(input.rest, image.marks, next, at)
      }
    } by {
      first_entry(image.marks, next, at)
    }

    entry = input.varint_size() catch _ { return none }
    kind = try addresses.kind_with_mark(u8(entry % 8))
    if entry / 8 + kind.width > marks.size - at { return none }
    at += entry / 8
    marks[at] = kind.mark
    spec next = at + 1
  }

  Image { base, bytes, marks }
}

// ## For the proofs

// Whether each mark is 0, or begins a field that's inside the image.
pub spec fn fields_are_inside(marks: [u8]) -> Bool {
  every at, mark in marks { mark == 0 or 0 < width_of(mark) <= marks.size - at }
}

// Whether no field begins inside another.
pub spec fn fields_are_apart(marks: [u8]) -> Bool {
  every first in 0..marks.size {
    every second in first + 1..marks.size {
      marks[second] == 0 or first + width_of(marks[first]) <= second
    }
  }
}

pub spec fn is_table_for(table: [u8], image: Image) -> Bool {
  fields_are_inside(image.marks) and table == table_of(image.base, image.marks)
}

pub spec fn table_of(base: u64, marks: [u8]) -> List<u8> {
  leb128.encoding(base) + entries(marks, 0, 0)
}

// The entries for the fields that begin at `from` or later.
spec fn entries(marks: [u8], from: Int, previous: Int) -> List<u8> {
  decreases marks.size - from

  if not 0 <= previous <= from < marks.size { return [] }
  if width_of(marks[from]) == 0 { return entries(marks, from + 1, previous) }
  leb128.encoding(8 * (from - previous) + marks[from]) + entries(marks, from + 1, from)
}

// Where the first field from `from` on begins, or the size of the image if there's none.
spec fn next_field(marks: [u8], from: Int) -> Int {
  require 0 <= from <= marks.size
  claim from <= result <= marks.size
  claim result == marks.size or marks[result] != 0
  claim every i in from..result { marks[i] == 0 }
  decreases marks.size - from

  if from == marks.size or marks[from] != 0 { from } else { next_field(marks, from + 1) }
}

spec fn begins_with_next_field(rest: [u8], marks: [u8], from: Int, previous: Int) -> Bool {
  if not 0 <= from <= marks.size { return false }
  at = next_field(marks, from)
  if at == marks.size { return rest.size == 0 }
  leb128.end(rest, 0) > 0
    and leb128.first(rest) == 8 * (at - previous) + marks[at]
    and rest[leb128.end(rest, 0)..] == entries(marks, at + 1, at)
}

proof fn first_entry(marks: [u8], from: Int, previous: Int) {
  require 0 <= previous <= from <= marks.size <= files.max_size, fields_are_inside(marks)
  claim begins_with_next_field(entries(marks, from, previous), marks, from, previous)
  decreases marks.size - from

  if from < marks.size and marks[from] == 0 { first_entry(marks, from + 1, previous) }
}
