// Returns the field's bytes, or none if the address is out of its reach.
fn pointed(kind: FieldKind, place: u64, address: Address) -> List<u8>? {
  var field = List.filled(kind.width, u8(0xaa))
  if point_at(kind, edit field, place, address) { field } else { none }
}

test "fields are read as an x86 processor reads them" {
  expect target(:abs32, [0x78, 0x56, 0x34, 0xf2], 0x1000) == 0xf234_5678
  expect target(:abs64, [1, 0, 0, 0, 0, 0, 0, 0xff], 0x1000) == 0xff00_0000_0000_0001
  expect target(:rel8, [0xfe], 0x1001) == 0x1000  // EB FE jumps to itself.
  expect target(:rel16, [0x00, 0x80], 0x9000) == 0x1002
  expect target(:rel32, [0x10, 0, 0, 0], 0x1001) == 0x1015
}

test "a field reaches the ends of its range, and not one byte further" {
  expect pointed(:rel8, 999, 1_127) == [0x7f] and pointed(:rel8, 999, 1_128) is none
  expect pointed(:rel8, 999, 872) == [0x80] and pointed(:rel8, 999, 871) is none
  expect pointed(:rel16, 0, 32_769) == [0xff, 0x7f] and pointed(:rel16, 0, 32_770) is none
  expect pointed(:rel32, 0, 0x8000_0003) == [0xff, 0xff, 0xff, 0x7f]
  expect pointed(:rel32, 0, 0x8000_0004) is none
  expect pointed(:abs32, 0, 0xffff_ffff) == [0xff, 0xff, 0xff, 0xff]
  expect pointed(:abs32, 0, 1 << 32) is none and pointed(:abs32, 0, -1) is none
  expect pointed(:abs64, 0, 1 << 64) is none and pointed(:abs64, 0, -1) is none
}

test "a jump past either end of memory doesn't wrap around" {
  expect target(:rel8, [0x80], 0) == -127
  expect target(:rel8, [0x7f], u64.max_value()) == (1 << 64) + 127
}
