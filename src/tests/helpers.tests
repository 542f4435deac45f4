// What the tests of the server, of the device and of matching all use.
import random
import /share/checksums

pub const token = "0123456789abcdef0123"

// A checksum, as the protocol writes it.
pub fn sum(contents: [u8]) -> Text { checksums.text(checksums.of(contents)) }

// The same seed gives the same bytes.
pub fn noise(size: Size, seed: Int) -> List<u8> {
  var rng = random.new(seed)
  rng.bytes(size)
}

pub fn with_bit_flipped(take contents: List<u8>, at: Size) -> List<u8> {
  contents[at] ^= 1
  contents
}
