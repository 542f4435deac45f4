fn parsed(map: Str) -> Build { parse(List.filled(16, u8(7)), map) }

test "entries may come in any order, with comments, blank lines and either line ending" {
  build = parsed("""
    # made by hand\r
    base 0xfffffffffffffff0\r

    rel8 15
    function tick 8 8
    abs32 0x2 # a pointer
    function boot 0 8
    """)
  expect build.image.base == 0xffff_ffff_ffff_fff0
  expect build.image.marks == [0, 0, 1, 0, 0, 0, 0, 0, 0, 0, 0, 0, 0, 0, 0, 3]
  expect build.functions == [
    Function { name: Name { text: "boot" }, start: 0, size: 8 },
    Function { name: Name { text: "tick" }, start: 8, size: 8 },
  ]
}

test "a map has to begin with a base at which the image fits" {
  expect parsed("") fails MapError { line: 1, problem: :no_base }
  expect parsed("\nabs32 0\nbase 0") fails MapError { line: 2, problem: :no_base }
  expect parsed("base 0xfffffffffffffff1") fails MapError { line: 1, problem: :high_base }
  expect parsed("base 0x10000000000000000") fails MapError { line: 1, problem: :syntax }
}

test "a mistake is reported with its line" {
  (entry, problem) = each(
    ("base 0", Problem.syntax),
    ("abs24 8", Problem.syntax),
    ("abs32 -1", Problem.syntax),
    ("abs32 0x", Problem.syntax),
    ("function tick 8", Problem.syntax),
    ("abs32 13", Problem.outside),
    ("abs32 0xffffffffffffffff", Problem.outside),
    ("function tick 8 0", Problem.outside),
    ("function tick 8 9", Problem.outside),
    ("function tick 8 0xffffffffffffffff", Problem.outside),
    ("rel8 3", Problem.overlap),
    ("function tick 7 2", Problem.overlap),
  )
  expect parsed("base 0\nfunction boot 0 8\nabs32 0\n{entry}") fails e
    and e == MapError { line: 4, problem }
}
