// Finds out whether the disk has damaged a file, before it's offered. The store only notices damage
// when a block is read. What's found is kept in memory, since a damaged store may refuse changes.
import error
import tasks
import server/store
import server/work_queue
import /share/checksums
import /share/files { File }
import ./state { database }

// The files that have been read back whole.
pub shared port Sound = Record { has, add, clear }

pub type Record { files: Set<File> = Set() }

pub fn Record.new() -> Record { Record {} }

fn Record.has(self, file: File) -> Bool { @files.has(file) }

fn Record.add(edit self, file: File) { @files.add(file) }

fn Record.clear(edit self) { @files = Set() }

// Has each file read back again before it's next offered.
pub fn forget() { Sound.clear() }

// The files that callers are waiting to have read back.
pub shared port Readings = work_queue.Queue<File, Bool>

// Callers that need the same file share one reading.
pub fn is_sound(file: File) -> Bool {
  if Sound.has(file) { return true }
  name = "{file.kind.name} {checksums.text(file.checksum)}"
  work_queue.call(Readings, file, name) catch e {
    Log.line("can't read the {name}, so the offer does without it: {e}")
    false
  }
}

pub fn read_files() {
  work_queue.worker(Readings, file => {
    // A release may have removed the file since it was chosen.
    contents = store.read_state(database.state(), state => state.as_served(file)) else return false
    if not file.matches(contents) { fail error.other("it has the wrong checksum") }
    Sound.add(file)
    true
  })
}
