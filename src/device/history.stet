// What a device saves beside a slot just before it switches to that slot. The spare slot alone
// doesn't show what the device ran before, since a failed update or the disk may have changed it.
import /share/checksums { Checksum }

// The checksums of the image that it switches to, and of the one that it leaves, if there is one.
pub data History { current: Checksum, previous: Checksum? }

pub fn History.text(self) -> Text {
  previous = @previous.map(checksum => " {checksums.text(checksum)}") else ""
  "{checksums.text(@current)}{previous}\n"
}

pub fn parse(contents: [u8]) -> History? {
  (first, second) = (try contents.utf8()).trim().cut(' ')
  current = try checksums.parse(first)
  word = second else return History { current, previous: none }
  History { current, previous: try checksums.parse(word) }
}

test "a history reads back" (saved: History) { expect parse(saved.text()) == saved }

expect parse("") is none
expect parse("{"00".repeat(32)} 00\n") is none
