// The files that the server keeps, and how they're cut into blocks.
import ./checksums { Checksum }

// As much as the largest flash chips in laptops hold.
pub const max_size = 32 << 20
pub const block_size = 16 << 10

pub type FileSize = Int where 1 <= it <= max_size

pub type Kind = image

// A file's kind and checksum are its name, so a name always stands for the same bytes.
pub data File { kind: Kind, checksum: Checksum, size: FileSize }

pub fn describe(kind: Kind, contents: [u8]) -> File {
  require 1 <= contents.size <= max_size

  File { kind, checksum: checksums.of(contents), size: contents.size }
}
