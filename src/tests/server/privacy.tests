// No reply gives away a map's text, or the name of a function.
import server/scenarios { close }
import /share/files
import /share/maps
import /share/samples { Sample }
import ../helpers { sum }
import ./callers { fetch, fetch_block, publish, send, unknown, with_server }

with scenarios

test "a caller can fetch a field table, but not a map" {
  with_server(() => {
    map = "base 0\nfunction secret_plan 0 11\nabs32 4\n"
    _ = publish("team", "first image", map)
    table: List<u8> = [0, 4 * 8 + 1]
    expect fetch_block("device", "fields", sum(table), 0) == table
    expect send("device", "BLOCK map {sum(map)} 0\n") == "ERR missing"
  })
}

// Gives each function another name. Names that were the same still are, and no others.
fn renamed(map: Str, rename: fn(Str) -> Text) -> Text {
  map.lines()
    .map(line => match line.words().list() {
      ["function", name, offset, size] => "function {rename(name)} {offset} {size}"
      else => Text(line)
    })
    .join("\n")
}

// Publishes two versions with these maps, and returns all that a caller can then fetch. It also
// asks for each of the `secrets` as every kind of file.
fn seen_by_caller(versions: [Sample], maps_of: [Text], secrets: [Text]) -> List<List<u8>> {
  for index, version in versions { _ = publish("team", version.image, maps_of[index]) }

  var seen = List<List<u8>>()
  table = maps.parse(versions[0].image, versions[0].map).image.field_table()
  for has in [Text(unknown), sum(versions[0].image), "{sum(versions[0].image)} {sum(table)}"] {
    offer = send("caller", "OFFER {has}\n")
    seen.extend([copy offer.bytes, fetch("caller", offer)])
  }

  for secret in secrets {
    seen.push(copy send("caller", "OFFER {sum(secret)}\n").bytes)
    for kind in files.Kind.all {
      seen.push(copy send("prober", "BLOCK {kind.name} {sum(secret)} 0\n").bytes)
      close("prober")
    }
  }

  seen
}

test "no reply depends on what the functions are called" {
  with_server(() => {
    versions = [samples.make(20, 1), samples.make(20, 3)]

    // The other names have other lengths, and sort in another order.
    real = versions.map(version => version.map)
    other = real.map(map => renamed(map, name => sum(name)[..10 + name.size % 3]))
    secrets = real + other
    expect seen_by_caller(versions, real, secrets) == seen_by_caller(versions, other, secrets)
  })
}
