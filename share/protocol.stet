// The lines that callers and the server send each other. README.md describes the protocol.
import ./checksums { Checksum }
import ./files { File, FileSize, Kind }
import ./maps { MapError, Problem }

pub const max_line_size = 1_024

pub type Request =
  | offer(image: Checksum, fields: Checksum?, can_unpack: Bool)
  | block(kind: Kind, file: Checksum, index: u32)
  | publish(token: Text, image: File, map: File)

pub table Refusal | explanation: Str {
  bad             | "the request wasn't understood"
  denied          | "the token is wrong"
  damaged         | "the upload doesn't match its checksum"
  empty           | "nothing has been published"
  missing         | "it no longer has that download"
  busy            | "it has too much to do, so try again later"
  down            | "it can't use its disk, so try again later"
}

// What a device should do next. `latest` is the image that it's to end up with.
pub type Offer = current | download(file: File, latest: Checksum)

pub type Reply =
  | offer(Offer)
  | block(size: u32, check: u32)  // The block's bytes follow the line.
  | ready
  | published(Checksum)
  | bad_map(MapError)
  | refused(Refusal)

pub fn Request.line(self) -> Text {
  match self {
    :offer(image, fields, can_unpack) => {
      table = fields.map(checksum => " {checksums.text(checksum)}") else ""
      "OFFER {checksums.text(image)}{table}{if can_unpack { " gzip" } else { "" }}\n"
    }
    :block(kind, file, index) => "BLOCK {kind.name} {checksums.text(file)} {index}\n"
    :publish(token, image, map) => "PUBLISH {token} {file_words(image)} {file_words(map)}\n"
  }
}

pub fn parse_request(line: [u8]) -> Request? {
  match (try line.utf8()).words().list() {
    ["OFFER", image] => :offer(try checksums.parse(image), none, false)
    ["OFFER", image, "gzip"] => :offer(try checksums.parse(image), none, true)
    ["OFFER", image, fields] =>
      :offer(try checksums.parse(image), try checksums.parse(fields), false)
    ["OFFER", image, fields, "gzip"] =>
      :offer(try checksums.parse(image), try checksums.parse(fields), true)
    ["BLOCK", kind, file, index] =>
      :block(try Kind.from_name(kind), try checksums.parse(file), try parse_u32(index, 10))
    ["PUBLISH", token, image, image_size, map, map_size] => :publish(
      token,
      try parse_file(:image, image, image_size),
      try parse_file(:map, map, map_size),
    )
    else => none
  }
}

pub fn Reply.line(self) -> Text {
  match self {
    :offer(:current) => "CURRENT\n"
    :offer(:download(file, latest)) => {
      packed = file.plain_size.map(size => " gzip {size}") else ""
      "DOWNLOAD {file.kind.name} {file_words(file)} {checksums.text(latest)}{packed}\n"
    }
    :block(size, check) => "BLOCK {size} {check.hex(8)}\n"
    :ready => "READY\n"
    :published(checksum) => "PUBLISHED {checksums.text(checksum)}\n"
    :bad_map(mistake) => "ERR map {mistake.line} {mistake.problem.name}\n"
    :refused(reason) => "ERR {reason.name}\n"
  }
}

pub fn parse_reply(line: [u8]) -> Reply? {
  match (try line.utf8()).words().list() {
    ["CURRENT"] => :offer(:current)
    ["DOWNLOAD", kind, checksum, size, latest] => {
      file = try parse_file(try Kind.from_name(kind), checksum, size)
      :offer(:download(file, try checksums.parse(latest)))
    }
    ["DOWNLOAD", kind, checksum, size, latest, "gzip", plain_size] => {
      file = try parse_file(try Kind.from_name(kind), checksum, size)
      packed = File { ..file, plain_size: try parse_size(plain_size) }
      :offer(:download(packed, try checksums.parse(latest)))
    }
    ["BLOCK", size, check] => :block(try parse_u32(size, 10), try parse_u32(check, 16))
    ["READY"] => :ready
    ["PUBLISHED", checksum] => :published(try checksums.parse(checksum))
    ["ERR", "map", number, problem] => :bad_map(MapError {
      line: try parse_u32(number, 10),
      problem: try Problem.from_name(problem),
    })
    ["ERR", reason] => :refused(try Refusal.from_name(reason))
    else => none
  }
}

fn file_words(file: File) -> Text { "{checksums.text(file.checksum)} {file.size}" }

fn parse_file(kind: Kind, checksum: Str, size: Str) -> File? {
  File { kind, checksum: try checksums.parse(checksum), size: try parse_size(size) }
}

fn parse_size(digits: Str) -> FileSize? { FileSize.of(try digits.parse_digits(10)) }

fn parse_u32(digits: Str, radix: Int) -> u32? {
  require 2 <= radix <= 16

  u32.of(try digits.parse_digits(radix))
}
