// The firmware team's tool.
import cli
import error
import io
import settings
import system
import /share/checksums
import /share/client
import /share/files { File, Kind }
import /share/samples

// With this many bytes, the longest request still fits in the protocol's line.
const max_token_size = 800

// Makes and publishes firmware.
type Command =
  | sample(image: cli.File, map: cli.File, Sample)  // make up an image and its map
  // make an image the latest, with the token in TOKEN
  | publish(image: cli.File, map: cli.File, Publish)

data Sample {
  functions: samples.FunctionCount = 4_000,  // how many functions the first version has
  release: samples.Version = 1,              // which version to make
}

data Publish { server: settings.Peer }

Command is cli.Cli

fn write_sample(image: Path, map: Path, options: Sample) {
  sample = samples.make(options.functions, options.release)
  io.save(image, sample.image)
  io.save(map, sample.map)
}

fn read_upload(kind: Kind, path: Path) -> (File, List<u8>) {
  contents = io.read(path, files.max_size)
  if contents.is_empty() { fail error.other("the {kind} is empty") }
  (files.describe(kind, contents), contents)
}

// A token is sent as one word of a line.
fn read_token() -> settings.Secret {
  token = settings.secret("TOKEN") else fail settings.invalid("TOKEN", "it isn't set")
  text = "{token.expose()}"
  if text.char_list().any(char => char.is_space()) {
    fail settings.invalid("TOKEN", "it has white space")
  }

  if text.size > max_token_size {
    fail settings.invalid("TOKEN", "it has over {max_token_size} bytes")
  }

  token
}

fn publish(image_path: Path, map_path: Path, server: settings.Peer) {
  token = read_token()
  (image, image_bytes) = read_upload(:image, image_path)
  (map, map_bytes) = read_upload(:map, map_path)

  var connection = client.connect(server)
  :ready =
    connection.ask(:publish("{token.expose()}", image, map)) else fail client.unexpected_reply()
  connection.send(image_bytes)
  connection.send(map_bytes)

  match connection.read_reply() {
    :published(checksum) => Console.print("published {checksums.text(checksum)}")
    :bad_map(mistake) => {
      explanation = system.unquoted_line(mistake.problem.explanation)
      fail error.other("line {mistake.line} of the map: {explanation}")
    }
    else => fail client.unexpected_reply()
  }
}

fn main() {
  match cli.read<Command>("team") {
    :sample(image, map, options) => write_sample(image.path(), map.path(), options)
    :publish(image, map, options) => publish(image.path(), map.path(), options.server)
  }
}
