// Fetches a file in checked blocks, and keeps each on disk so that a later run can go on from
// there.
//
// The journal has a place for each block, which holds its check and then its bytes. A block counts
// only if it passes its check. So a write that was torn, or a block that can't be read or is left
// from another download, is just fetched again.
import error
import io
import /share/client { Client }
import /share/files { File }
import /share/protocol { Request }
import ./slots { Flash, Journal }

const check_size = 4

// This many requests are sent together, so a slow link isn't idle between blocks.
const batch_size = 16

// How often a block may arrive damaged before the device gives up.
const max_tries = 3

// `kept` is how many of the bytes an earlier run had fetched.
pub data Download { contents: List<u8>, kept: Size }

pub fn fetch(edit server: Client, file: File, flash: Flash, kept_in: Journal) -> Download {
  claim if succeeds { file.matches(result.contents) }

  journal = flash.open_journal(kept_in)
  var blocks = List.filled_by(file.block_count(), index => read_block(journal, file, u32(index)))
  kept = blocks.sum(block => block?.size else 0)

  for _ in 0..max_tries {
    for batch in missing_indexes(blocks).chunks(batch_size) {
      fetch_batch(edit server, file, batch, journal, edit blocks)
    }
  }

  var contents = List<u8>()
  for block in blocks {
    contents.extend(block else fail error.other("a block arrived damaged {max_tries} times"))
  }

  if not file.matches(contents) {
    // Some block is wrong although it passes its check, so none of them can be kept.
    flash.discard_journal(kept_in)
    fail error.other("the download has the wrong checksum")
  }

  Download { contents, kept }
}

fn missing_indexes(blocks: [List<u8>?]) -> List<u32> {
  var indexes = List<u32>()
  for index, block in blocks {
    if block is none { indexes.push(u32(index)) }
  }

  indexes
}

fn fetch_batch(
  edit server: Client,
  file: File,
  indexes: [u32],
  journal: io.File,
  edit blocks: [List<u8>?],
) {
  server.send(indexes.map(index => Request.block(file.kind, file.checksum, index).line()).join(""))
  for index in indexes {
    :block(size, check) = server.read_reply() else fail client.unexpected_reply()
    if size != file.size_of_block(index) { fail client.unexpected_reply() }
    block = server.read_bytes(size)
    if files.block_check(file.checksum, index, block) != check { continue }

    journal.write_at(place_of(index), concat([check.le_bytes(), block]))
    blocks[index] = block
  }

  journal.sync()
}

fn read_block(journal: io.File, file: File, index: u32) -> List<u8>? {
  found = journal.read_exact(place_of(index), check_size + file.size_of_block(index)) catch e {
    Log.line("treating a block that can't be read as missing: {e}")
    none
  }

  record = try found
  block = record[check_size..]
  if record.le32(0) == files.block_check(file.checksum, index, block) { copy block } else { none }
}

fn place_of(index: u32) -> Int { Int(index) * (check_size + files.block_size) }
