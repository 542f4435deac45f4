// Finds out whether the disk has damaged a file, before it's offered. The store only notices damage
// when a block is read. What's found is kept in memory, since a damaged store may refuse changes.
import error
import server/store
import /share/files { File }
import ./state { database }

// The files that have been read back whole.
pub shared port Sound = Record { has, add, clear }

pub type Record { files: Set<File> = Set() }

pub fn Record.new() -> Record { Record {} }

fn Record.has(self, file: File) -> Bool { @files.has(file) }

fn Record.add(edit self, file: File) { @files.add(file) }

fn Record.clear(edit self) { @files = Set() }

// Has each file read back again before it's next offered.
pub fn forget() { Sound.clear() }

pub fn is_known_sound(file: File) -> Bool { Sound.has(file) }

// Fails if the file is damaged. Returns false if a release has removed it since it was chosen.
pub fn read_back(file: File) -> Bool {
  contents =
    store.read_state(database.state(), state => state.public_contents(file)) else return false
  if not file.matches(contents) { fail error.other("it has the wrong checksum") }
  Sound.add(file)
  true
}
