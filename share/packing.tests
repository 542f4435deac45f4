test "bytes that shrink unpack to themselves, and to no other size" (part: List<u8>, times: u8) {
  plain = List.filled(times, part).join([])
  packed = pack(plain) else return
  expect unpack(packed, plain.size) == plain
  for size in [plain.size - 1, plain.size + 1] { expect unpack(packed, size) fails :wrong_size }
}

test "bytes are packed exactly when that's smaller, and not in a tie" {
  runs = List.filled_by(60, size => List.filled(size, u8(0)))
  expect runs.any(run => gzip.compress(run).size == run.size)
  for run in runs {
    expect (pack(run) is none) == (gzip.compress(run).size >= run.size)
  }
}

test "a stream that's cut short, damaged or followed by other bytes isn't valid" {
  packed = gzip.compress("abc")
  for size in 0..packed.size { expect unpack(packed[..size], 3) fails :not_gzip }
  expect unpack(concat([packed, "more"]), 3) fails :not_gzip

  var damaged = copy packed
  damaged[packed.size - 8] ^= 1  // This is in its CRC.
  expect unpack(damaged, 3) fails :not_gzip
}
