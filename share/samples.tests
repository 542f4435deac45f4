import ./maps

test "every call in a sample lands on the start of a function" {
  sample = make(each(1, 30), each(1, 5))
  build = maps.parse(sample.image, sample.map)
  starts = build.functions.map(function => i128(base + function.start))
  expect build.image.marks.has(FieldKind.rel32.mark)

  for at, mark in build.image.marks {
    if mark != FieldKind.rel32.mark { continue }
    expect starts.has(addresses.target(:rel32, sample.image[at..at + 4], u64(base + at)))
  }
}

test "a version is the same each time, and has one more function than the one before" {
  expect make(30, 2) == make(30, 2)
  expect make(30, 1).map.count("function ") == 30 and make(30, 2).map.count("function ") == 31
}
