// Images and downloads are named by their SHA-256, which is what `sha256sum` prints.
import codec
import sha256

pub type Checksum = [u8; 32]

pub fn of(contents: [u8]) -> Checksum { sha256.sha256(contents) }

pub fn text(checksum: Checksum) -> Text { codec.hex(checksum) }

pub fn parse(word: Str) -> Checksum? {
  digest = try codec.from_hex(word)
  if digest.size != 32 { return none }
  var checksum = [u8(0); 32]
  checksum.copy_from(digest)
  checksum
}

expect text(of("abc")) == "ba7816bf8f01cfea414140de5dae2223b00361a396177a9cb410ff61f20015ad"
expect parse(text(of("abc"))) == of("abc")
expect parse("ba78") is none
