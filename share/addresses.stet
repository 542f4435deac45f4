// Reads and rewrites address fields, which are little-endian. An absolute field holds an unsigned
// address. A relative one holds a signed distance from the field's end, as an x86 jump does.
must not panic

// A kind's mark stands for it in field tables and patches, so it can never change.
pub table FieldKind | mark: u8 | width: Size | is_relative: Bool {
  abs32             | 1        | 4           | false
  abs64             | 2        | 8           | false
  rel8              | 3        | 1           | true
  rel16             | 4        | 2           | true
  rel32             | 5        | 4           | true
}

pub fn kind_with_mark(mark: u8) -> FieldKind? {
  claim if result is some(kind) { kind.mark == mark } else { width_of(mark) == 0 }

  if mark == 0 { return none }  // Most bytes begin no field.
  FieldKind.all.first_where(kind => kind.mark == mark)
}

// This is wider than a real address, so that a jump past either end of memory stays exact.
pub type Address = i128 where -(1 << 70) <= it <= 1 << 70

// Returns the address that a field points to, if the field itself is at `place`.
pub fn target(kind: FieldKind, field: [u8], place: u64) -> Address {
  require field.size == kind.width
  claim result == points_to(kind, field, place)

  value: i128 = match kind {
    :abs32 => field.load_le32(0)
    :abs64 => field.load_le64(0)
    :rel8 => i8.wrap(field[0])
    :rel16 => i16.wrap(field.load_le16(0))
    :rel32 => i32.wrap(field.load_le32(0))
  }

  origin(kind, place) + value
}

// Points a field at an address. If it can't reach that far, this returns false and changes nothing.
pub fn point_at(kind: FieldKind, edit field: [u8], place: u64, address: Address) -> Bool {
  require field.size == kind.width
  claim result == can_reach(kind, place, address)

  // **No overflow.** A field that's rewritten never points anywhere but where it should.
  claim if result { points_to(kind, field, place) == address } else { field == old field }

  value = address - origin(kind, place)
  match kind {
    :abs32 => field.store_le32(0, u32.of(value) else return false)
    :abs64 => field.store_le64(0, u64.of(value) else return false)
    :rel8 => field[0] = u8.wrap(i8.of(value) else return false)
    :rel16 => field.store_le16(0, u16.wrap(i16.of(value) else return false))
    :rel32 => field.store_le32(0, u32.wrap(i32.of(value) else return false))
  }

  true
}

// The address that a field's value is counted from.
fn origin(kind: FieldKind, place: u64) -> i128 {
  if kind.is_relative { i128(place) + kind.width } else { 0 }
}

// ## What the claims mean, in exact arithmetic and without the code above

// How many bytes the field with this mark takes, or 0 if the mark stands for no field.
pub spec fn width_of(mark: u8) -> Int {
  match mark {
    1 | 5 => 4
    2 => 8
    3 => 1
    4 => 2
    else => 0
  }
}

pub spec fn points_to(kind: FieldKind, field: [u8], place: Int) -> Int {
  match kind {
    :abs32 => unsigned(field, 0, 4)
    :abs64 => unsigned(field, 0, 8)
    :rel8 => place + 1 + signed(unsigned(field, 0, 1), 1 << 8)
    :rel16 => place + 2 + signed(unsigned(field, 0, 2), 1 << 16)
    :rel32 => place + 4 + signed(unsigned(field, 0, 4), 1 << 32)
  }
}

pub spec fn can_reach(kind: FieldKind, place: Int, address: Int) -> Bool {
  match kind {
    :abs32 => 0 <= address < 1 << 32
    :abs64 => 0 <= address < 1 << 64
    :rel8 => -128 <= address - (place + 1) < 128
    :rel16 => -32_768 <= address - (place + 2) < 32_768
    :rel32 => -(1 << 31) <= address - (place + 4) < 1 << 31
  }
}

spec fn unsigned(field: [u8], from: Int, to: Int) -> Int {
  decreases to - from

  if from >= to {
    0
  } else {
    Int(field.get(from) else 0) + 256 * unsigned(field, from + 1, to)
  }
}

spec fn signed(value: Int, span: Int) -> Int {
  if 2 * value < span { value } else { value - span }
}
