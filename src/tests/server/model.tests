// Compares the whole server with a plain list of releases.
import gzip
import server/scenarios { power_loss, start }
import /share/maps
import /src/matching
import ../helpers { noise, sum }
import ./callers { bare_map, Caller, fetch, jumps, publish, whole_offer, with_server }

with scenarios

// Two of the images are nearly the same, and the third has nothing in common with them. The last
// two pack well, and so does the patch between them.
type Picture = first | shifted | unrelated | repeated | repeated_more

// With `dense`, the field table is larger than the image.
type Fields = no_fields | sparse | dense

type Action =
  | publish(Picture, Fields)
  | update(Picture, table: Fields?, says_gzip: Bool)
  | cut_power

type Actions = List<Action> where it.size <= 12

fn build_of(picture: Picture, fields: Fields) -> (maps.Build, Text) {
  image = match picture {
    :first => noise(200, 1)
    :shifted => noise(3, 2) + noise(200, 1)
    :unrelated => noise(90, 3)
    :repeated => noise(100, 4) + List.filled(100, u8(7))
    :repeated_more =>
      noise(100, 4) + List.filled_by(300, at => u8(if at < 100 { 7 } else { at % 2 }))
  }

  map = match fields {
    :no_fields => Text(bare_map)
    :sparse => jumps(20, 30)
    :dense => jumps(0, image.size)
  }

  (maps.parse(image, map), map)
}

fn as_sent(file: [u8], says_gzip: Bool) -> List<u8> {
  packed = gzip.compress(file)
  if says_gzip and packed.size < file.size { packed } else { copy file }
}

fn total_size(downloads: [List<u8>]) -> Int { downloads.sum(file => file.size) }

// The files that a device should fetch, as they're sent. `source` is its release, if the server has
// that.
fn expected_files(
  source: maps.Build?,
  table: [u8]?,
  latest: maps.Build,
  says_gzip: Bool,
) -> List<List<u8>> {
  whole = as_sent(latest.image.bytes, says_gzip)
  known = source else return [whole]
  if known.image.bytes == latest.image.bytes { return [] }

  patch = matching.make_patch(known, latest)
  if patch.size >= latest.image.bytes.size { return [whole] }
  needed: List<List<u8>> = if table == known.image.field_table() {
    [as_sent(patch, says_gzip)]
  } else {
    [as_sent(known.image.field_table(), says_gzip), as_sent(patch, says_gzip)]
  }

  if total_size(needed) < whole.size { needed } else { [whole] }
}

// Runs an update that mustn't be refused, and returns its files as they were sent.
fn fetched_files(connection: Str, caller: Caller) -> List<List<u8>> {
  run = caller.update(connection)
  expect not run.was_refused
  run.downloads.map(file => file.sent)
}

test "the server agrees with a plain list of releases" (actions: Actions) {
  with_server(() => {
    var published = List<(Picture, Fields)>()
    for number, action in [Action.publish(:first, :sparse)] + actions {
      connection = "caller {number}"
      match action {
        :publish(picture, fields) => {
          (build, map) = build_of(picture, fields)
          expect publish(connection, build.image.bytes, map) == "PUBLISHED {sum(build.image.bytes)}"
          published.push((picture, fields))
        }
        :update(picture, fields, says_gzip) => {
          image = build_of(picture, :no_fields).0.image.bytes
          table = fields.map(had => build_of(picture, had).0.image.field_table())
          source = published
            .last_where(release => release.0 == picture)
            .map(release => build_of(release.0, release.1).0)
          latest = published[published.size - 1]
          target = build_of(latest.0, latest.1).0
          fetched = fetched_files(connection, Caller { image, table, says_gzip })
          expect fetched == expected_files(source, table, target, says_gzip)
          expect total_size(fetched) <= total_size(expected_files(source, table, target, false))
        }
        :cut_power => {
          power_loss()
          start([])
        }
      }
    }

    for (picture, fields) in published {
      image = build_of(picture, fields).0.image.bytes
      expect fetch("archive", whole_offer(image)) == image
    }
  })
}

test "between any two releases, saying gzip takes the model's files and no more bytes" {
  with_server(() => {
    (older, newer, fields) = (each(Picture.all), each(Picture.all), each(Fields.all))
    ((source, old_map), (latest, new_map)) = (build_of(older, fields), build_of(newer, fields))
    _ = publish("team", source.image.bytes, old_map)
    _ = publish("team", latest.image.bytes, new_map)
    for table in [none, some(source.image.field_table())] {
      packed = fetched_files("new", Caller { image: source.image.bytes, table, says_gzip: true })
      plain = fetched_files("old", Caller { image: source.image.bytes, table })
      expect packed == expected_files(source, table, latest, true)
      expect plain == expected_files(source, table, latest, false)
      expect total_size(packed) <= total_size(plain)
    }
  })
}
