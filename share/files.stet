// The files that the server keeps, and how they're cut into blocks.
import crc
import sha256
import ./checksums { Checksum }

// As much as a large flash chip in a laptop holds. A map has the same limit.
pub const max_size = 32 << 20
pub const block_size = 16 << 10

pub type FileSize = Int where 1 <= it <= max_size

// A map has the names of the team's functions, so it's never sent to a caller. The server saves
// packed copies under `packed_name`, apart from any plain file that has the same bytes.
pub table Kind | is_public: Bool | packed_name: Str {
  image        | true            | "packed image"
  map          | false           | "packed map"
  fields       | true            | "packed fields"
  patch        | true            | "packed patch"
}

// A file's kind and checksum are its name, so a name always stands for the same bytes. A packed
// copy has the checksum and size of its packed bytes, and `plain_size` is what those unpack to.
pub data File { kind: Kind, checksum: Checksum, size: FileSize, plain_size: FileSize? = none }

pub fn File.is_packed(self) -> Bool { @plain_size is not none }

pub fn File.is_plain_image(self) -> Bool { @kind is :image and not @is_packed() }

pub fn describe(kind: Kind, contents: [u8]) -> File {
  require 1 <= contents.size <= max_size
  claim result.kind == kind and result.is_of(contents) and not result.is_packed()

  File { kind, checksum: checksums.of(contents), size: contents.size }
}

pub fn File.matches(self, contents: [u8]) -> Bool {
  claim result == @is_of(contents)

  contents.size == @size and checksums.of(contents) == @checksum
}

// Whether these bytes have the file's size and checksum.
pub spec fn File.is_of(self, contents: [u8]) -> Bool {
  contents.size == @size and sha256.sha256_of(contents) == @checksum
}

// A file together with its bytes.
pub type Blob { pub readonly file: File, pub readonly contents: [u8] }
  claim @file.is_of(@contents)

// The caller has already made or checked the checksum, so this doesn't work it out again.
pub fn Blob.new(file: File, contents: [u8]) -> Blob {
  from contents
  proved require file.is_of(contents)

  Blob { file, contents }
}

pub fn File.block_count(self) -> Size { @size.ceil_div(block_size) }

// The last block has what's left.
pub fn File.size_of_block(self, index: u32) -> Size {
  require index < @block_count()

  min(block_size, @size - Int(index) * block_size)
}

// The check also covers the file's checksum and the block's number, so a sound block fails it in
// another place or another file.
pub fn block_check(file: Checksum, index: u32, block: [u8]) -> u32 {
  crc.crc32(crc.crc32(crc.crc32(0, file), index.le_bytes()), block)
}
