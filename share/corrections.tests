test "corrections, worked by hand" {
  expect make("abcdefgh", "abcdefgh") == []
  expect make("abcdefgh", "abXdefgY") == [2, 1, 'X', 4, 1, 'Y']
  expect make("abcdefgh", "aXcdYfgh") == [1, 4, 'X', 'c', 'd', 'Y']
  expect make("abc", "XYZ") == [0, 3, 'X', 'Y', 'Z']
}

test "corrections turn any guess into what's wanted" (bytes: List<(u8, u8?)>) {
  guess = bytes.map(((guessed, _)) => guessed)
  wanted = bytes.map(((guessed, other)) => other else guessed)
  expect apply(guess, make(guess, wanted)) == wanted
}

test "corrections that are cut short or go past the end are refused" {
  expect apply("abc", [2, 1, 'X']) is some(corrected) and corrected == "abX"
  expect apply("abc", [2]) is none
  expect apply("abc", [2, 1]) is none
  expect apply("abc", [3, 1, 'X']) is none
  expect apply("abc", [0xff, 0xff, 0xff, 0xff, 0xff, 0xff, 0xff, 0xff, 0xff, 0x01, 0]) is none
}
