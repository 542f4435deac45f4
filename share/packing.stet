// Packs a file as one standard gzip stream, and unpacks it.
import gzip

pub table UnpackError | explanation: Str {
  not_gzip            | "isn't valid gzip"
  wrong_size          | "unpacks to the wrong size"
}

// Returns none unless the packed bytes are fewer.
pub fn pack(plain: [u8]) -> List<u8>? {
  claim if result is some(packed) { packed.size < plain.size }

  packed = gzip.compress(plain)
  if packed.size < plain.size { packed } else { none }
}

// This stops once it's past `plain_size`, however much more the bytes would unpack to.
pub fn unpack(packed: [u8], plain_size: Size) -> List<u8> {
  claim if succeeds { result.size == plain_size }
  claim never panics

  plain = gzip.decompress(packed, max_output: plain_size) catch e {
    fail if e is :too_big { UnpackError.wrong_size } else { UnpackError.not_gzip }
  }

  if plain.size != plain_size { fail UnpackError.wrong_size }
  plain
}
