// What a device saves beside a slot just before it switches to that slot. The spare slot alone
// doesn't show what the device ran before, since a failed update or the disk may have changed it.
import /share/checksums { Checksum }

// The checksums of the image that it switches to, and of the one that it leaves, if that was
// checked. An older program recorded whatever it left, so its histories lack `is_checked`.
pub data History { current: Checksum, previous: Checksum?, is_checked: Bool = true }

const checked_mark = " checked"

pub fn History.text(self) -> Text {
  previous = @previous.map(checksum => " {checksums.text(checksum)}") else ""
  "{checksums.text(@current)}{previous}{if @is_checked { checked_mark } else { "" }}\n"
}

pub fn parse(contents: [u8]) -> History? {
  line = (try contents.utf8()).trim()
  is_checked = line.ends_with(checked_mark)
  (first, second) = line.trim_suffix(checked_mark).cut(' ')
  current = try checksums.parse(first)
  word = second else return History { current, previous: none, is_checked }
  History { current, previous: try checksums.parse(word), is_checked }
}

test "a history reads back" (saved: History) { expect parse(saved.text()) == saved }

expect parse("") is none
expect parse("{"00".repeat(32)} 00\n") is none
