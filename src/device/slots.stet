// A device's flash, as a folder. a.bin and b.bin are its slots, and `active` names the one that it
// starts from. Beside each slot is the image's field table, which is only a cache: the server sends
// it again if it's missing, wrong or can't be read. There's also the slot's History.
part history

import error
import file_details
import io
import sha256
import /share/checksums { Checksum }
import /share/patches { Firmware }

pub type Slot = a | b

pub fn Slot.other(self) -> Slot {
  claim result != self

  if self is :a { :b } else { :a }
}

// Only one run at a time can have the folder open. An io.Folder follows no symbolic link, which
// could make the active slot and another file one and the same.
pub unique type Flash { folder: io.Folder, _lock: io.Lock, pub readonly active: Slot }

pub fn open(path: Path, create: Bool) -> Flash {
  folder = if create { io.Folder.open_or_create(path) } else { io.Folder.open_to_edit(path) }
  lock = folder.lock(wait: 1m)
  folder.sync()  // An earlier run may have switched slots, and stopped before that was durable.
  active = read_active(folder)
  Flash { folder, _lock: lock, active }
}

// A device that has never been updated starts from slot a.
fn read_active(folder: io.Folder) -> Slot {
  name = folder.read_text("active") catch io.Error { reason: :missing, .. } { return :a }
  Slot.from_name(name.trim()) else fail error.other("the file `active` doesn't name a slot")
}

// Where the blocks of an unfinished download are kept. `stand_in` is for a field table whose own
// file can't be read, so that it outlasts a run that's cut off during the patch.
pub table Journal | file_name: Str {
  usual           | "download"
  stand_in        | "download.fields"
}

// A journal is the only kind of file that's written in place. If it has a second name, which might
// be a slot's, it's first replaced with a copy, or an empty one if it can't be read.
pub fn Flash.open_journal(self, journal: Journal) -> io.File {
  name = journal.file_name
  if file_details.metadata_in(@folder, name) is some(file) and file.links > 1 {
    @folder.save(name, @look_for(name).contents() else [])
  }

  @folder.open_to_write(name)
}

pub fn Flash.discard_journal(self, journal: Journal) { @folder.remove(journal.file_name) }

// What the device finds of a file that an update can do without.
pub type Stored = found(List<u8>) | missing | unreadable

pub fn Stored.contents(take self) -> List<u8>? {
  if take self is :found(contents) { contents } else { none }
}

fn Flash.look_for(self, name: Str) -> Stored {
  :found(@folder.read(name)) catch e {
    match e.reason {
      :missing => :missing
      :link | :canceled => fail e
      else => {
        Log.line("treating a file that can't be read as missing: {e}")
        :unreadable
      }
    }
  }
}

// A slot that's blank or can't be read is empty, which no published image is.
pub fn Flash.active_image(self) -> List<u8> { @look_for("{@active.name}.bin").contents() else [] }

pub fn Flash.field_table(self) -> Stored { @look_for("{@active.name}.fields") }

pub fn Flash.save_field_table(self, slot: Slot, table: [u8]) {
  @folder.save("{slot.name}.fields", table)
}

// What an update has fetched or built. `from` is the checksum of the image that it patched.
pub type NewImage = whole(List<u8>) | patched(Firmware, from: Checksum)

// Writes the image to the spare slot, and switches to that slot if it reads back as `expected`.
pub fn Flash.install(self, new: NewImage, expected: Checksum) {
  // **A good image to start from.** The active slot isn't written, and the spare one only takes
  // over once it has been found to hold the expected image.
  claim before Flash.write_image(_, slot, _) { slot != @active and not Flash.holds called }
  claim before Flash.switch(_, to) {
    to != @active and Flash.holds(slot: to, checksum: expected) returned true
  }

  // Its field table is saved before the switch.
  claim before Flash.switch(_, to) {
    if new is :patched(built, _) {
      Flash.save_field_table(slot: to, table: built.field_table) returned _
    }
  }

  // So is its history, which names the image that was checked.
  claim before Flash.switch(_, to) {
    any Flash.save_history(_, slot, saved) returned _ { slot == to and saved.current == expected }
  }

  // It succeeds exactly if it has switched.
  claim succeeds == (Flash.switch returned _)

  spare = @active.other()
  match new {
    :whole(image) => @write_image(spare, image)
    :patched(built, _) => @write_image(spare, built.image)
  }

  if not @holds(spare, expected) { fail error.other("the new image has the wrong checksum") }
  if new is :patched(built, _) { @save_field_table(spare, built.field_table) }
  @save_history(spare, History { current: expected, previous: @checked_image(new) })
  @switch(spare)
}

// Switches to the spare slot if it still has the image that the device ran before, and returns
// that image's checksum.
pub fn Flash.go_back(self) -> Checksum {
  // **A good image to start from.** The spare slot only takes over once it has been found to hold
  // the image that the history says was left, and its own history leads back again. If the first
  // program with --back said so, the spare slot's history has to show that it was switched to.
  claim before Flash.switch(_, to) {
    to != @active
      and any Flash.history(_, running) returned some(found) {
        running == @active
          and found.previous is some(left)
          and (found.saved_by is :later
            or any Flash.history(_, slot) returned some(own) { slot == to and own.current == left })
          and Flash.holds(slot: to, checksum: left) returned true
          and Flash.save_history(slot: to, saved: History {
            current: left,
            previous: found.current,
          }) returned _
      }
  }

  // It succeeds exactly if it has switched, and to the image whose checksum it returns.
  claim succeeds == (Flash.switch returned _)
  claim if succeeds {
    last Flash.activate(_, chosen) returned _
      and chosen != @active
      and Flash.holds(slot: chosen, checksum: result) returned true
  }

  spare = @active.other()
  history = @way_back() else fail no_checked_image()
  if not @holds(spare, history.current) { fail no_checked_image() }
  @save_history(spare, history)
  @switch(spare)
  history.current
}

// The device can't tell a slot that has changed from one that never held a checked image.
fn no_checked_image() -> error.Error {
  error.other("can't go back, since the device has no checked image to go back to")
}

// Makes a slot active. If this fails, the device is still on its slot or says otherwise.
fn Flash.switch(self, to: Slot) {
  proved require to != @active

  // It only activates another slot than `to` in order to undo a switch that has failed.
  claim before Flash.activate(_, chosen) {
    chosen == to or (chosen == @active and Flash.activate(slot: to) failed _)
  }

  claim succeeds == (Flash.activate(slot: to) returned _)
  claim if fails { Flash.undo_switch called }

  @activate(to) catch e {
    // It may have failed after it replaced the file.
    @undo_switch() catch _ { fail error.other("{e}, so either slot may be active") }
    fail e
  }
}

fn Flash.undo_switch(self) {
  if read_active(@folder) != @active { @activate(@active) }
}

fn Flash.write_image(self, slot: Slot, image: [u8]) { @folder.save("{slot.name}.bin", image) }

fn Flash.read_back(self, slot: Slot) -> List<u8> { @folder.read("{slot.name}.bin") }

fn Flash.holds(self, slot: Slot, checksum: Checksum) -> Bool {
  claim if succeeds and result {
    any Flash.read_back(_, read) returned contents {
      read == slot and sha256.sha256(contents) == checksum
    }
  }

  checksums.of(@read_back(slot)) == checksum
}

// This is the one step at which a switch takes effect, and a power cut can't leave it half done.
fn Flash.activate(self, slot: Slot) { @folder.save("active", "{slot.name}\n") }
