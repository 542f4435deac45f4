// Decides which image a device may go back to. That's only one whose bytes were checked, either
// when the device switched to it, or by a patch that was applied to it.
//
// The spare slot alone doesn't show that, since a failed update or the disk may have changed it. So
// the device saves a History beside a slot just before it switches to that slot.
part of slots

// The checksums of the image that the device switches to, and of any that it may go back to.
data History { current: Checksum, previous: Checksum?, saved_by: Program = :later }

// The first program with --back named whatever it left as `previous`, checked or not.
type Program = first_with_back | later

// Returns the checksum of the active image, as it was last checked, for an update that leaves it.
fn Flash.checked_image(self, replacement: NewImage) -> Checksum? {
  match replacement {
    // The server only has patches for images that were published.
    :patched(_, from) => from

    // Nothing shows that what's now in the slot is sound, but the image that was switched to was.
    :whole(_) => @history(@active)?.current
  }
}

// Returns the history to save for the spare slot on going back to it, or none if the device didn't
// leave a checked image there. The slot still has to be found to hold that image.
fn Flash.way_back(self) -> History? {
  History { current, previous, saved_by } = try @history(@active)
  left = try previous
  was_checked = match saved_by {
    :later => true
    :first_with_back => @history(@active.other())?.current == left
  }

  if was_checked { History { current: left, previous: current } } else { none }
}

// Only the active slot's history says where to go back to. The other's may be for a switch that
// never happened.
fn Flash.history(self, slot: Slot) -> History? {
  parse_history(try @look_for("{slot.name}.history").contents())
}

fn Flash.save_history(self, slot: Slot, saved: History) {
  @folder.save("{slot.name}.history", saved.text())
}

// ## The file
// It has one line with the checksums, which a later program ends with this mark.

const later_mark = " checked"

fn History.text(self) -> Text {
  previous = @previous.map(checksum => " {checksums.text(checksum)}") else ""
  "{checksums.text(@current)}{previous}{if @saved_by is :later { later_mark } else { "" }}\n"
}

fn parse_history(contents: [u8]) -> History? {
  line = (try contents.utf8()).trim()
  saved_by: Program = if line.ends_with(later_mark) { :later } else { :first_with_back }
  (first, second) = line.trim_suffix(later_mark).cut(' ')
  current = try checksums.parse(first)
  word = second else return History { current, previous: none, saved_by }
  History { current, previous: try checksums.parse(word), saved_by }
}

test "a history reads back" (saved: History) { expect parse_history(saved.text()) == saved }

expect parse_history("") is none
expect parse_history("{"00".repeat(32)} 00\n") is none
