// Fetches a file in checked blocks.
import error
import /share/client { Client }
import /share/files { File }

pub fn fetch(edit server: Client, file: File) -> List<u8> {
  var contents = List<u8>()
  for index in 0..file.block_count() {
    :block(size, check) =
      server.ask(:block(file.kind, file.checksum, u32(index))) else fail client.unexpected_reply()
    if size > files.block_size { fail client.unexpected_reply() }
    block = server.read_bytes(size)
    if files.block_check(file.checksum, u32(index), block) != check {
      fail error.other("a block was damaged on its way")
    }

    contents.append(block)
  }

  if not file.matches(contents) { fail error.other("the download has the wrong checksum") }
  contents
}
