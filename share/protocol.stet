// The lines that callers and the server send each other. README.md describes the protocol.
import ./checksums { Checksum }
import ./files { File, FileSize, Kind }

pub const max_line_size = 1_024

pub type Request = publish(token: Text, image: File)

pub table Refusal | explanation: Str {
  bad             | "the request wasn't understood"
  denied          | "the token is wrong"
  damaged         | "the upload doesn't match its checksum"
  busy            | "it has too much to do, so try again later"
  down            | "it can't use its disk, so try again later"
}

pub type Reply = ready | published(Checksum) | refused(Refusal)

pub fn Request.line(self) -> Text {
  match self {
    :publish(token, image) => "PUBLISH {token} {file_words(image)}\n"
  }
}

pub fn parse_request(line: [u8]) -> Request? {
  match (try line.utf8()).words().list() {
    ["PUBLISH", token, checksum, size] => :publish(token, try parse_file(:image, checksum, size))
    else => none
  }
}

pub fn Reply.line(self) -> Text {
  match self {
    :ready => "READY\n"
    :published(checksum) => "PUBLISHED {checksums.text(checksum)}\n"
    :refused(reason) => "ERR {reason.name}\n"
  }
}

fn file_words(file: File) -> Text { "{checksums.text(file.checksum)} {file.size}" }

fn parse_file(kind: Kind, checksum: Str, size: Str) -> File? {
  File {
    kind,
    checksum: try checksums.parse(checksum),
    size: try FileSize.of(try size.parse_digits(10)),
  }
}
