import server/saved_state { fake_tx, run_rules }

fn blob(kind: Kind, contents: Str) -> Blob { Blob(files.describe(kind, contents), contents) }

fn published(edit state: State, image: Str, map: Str) -> Release {
  state.publish(blob(:image, image), blob(:map, map), blob(:fields, "one table for all"))
  state.latest else panic("nothing was published")
}

test "a patch isn't saved if the team published while it was being made" {
  var state = State {}
  (first, second) = (published(edit state, "first", "map"), published(edit state, "second", "map"))
  _ = published(edit state, each("first", "second", "third"), "another map")
  stale = (files.describe(:patch, "stale"), copy "stale".bytes)
  state.save_comparison(Finding(first, second, stale))
  expect state.comparison(first.image.checksum) is none
}

test "a replaced map is removed only once no release has it" {
  var state = State {}
  (first, _) = (published(edit state, "first", "map"), published(edit state, "second", "map"))
  _ = published(edit state, "second", "another map")
  expect not state.remove_unused_file()

  _ = published(edit state, "first", "another map")
  expect state.remove_unused_file() and not state.remove_unused_file()
  expect state.block(:map, first.map.checksum, 0) is none
  expect state.contents(first.fields) == "one table for all"
}

test "a change that rewrites or removes an image's block is refused" {
  var before = State {}
  key = ("image", published(edit before, "first", "map").image.checksum, 0)
  var after = copy before, tx = fake_tx("", Clock.now())
  if each(true, false) {
    after.blocks.remove(key)
  } else {
    after.blocks.put(key, Block { contents: [0] })
  }

  run_rules(before, after, edit tx)
  expect tx.broken_rule is not none
}

test "a change that forgets a release is refused" {
  var before = State {}
  first = published(edit before, "first", "map")
  var after = copy before, tx = fake_tx("", Clock.now())
  if each(true, false) { after.releases.remove(first.image.checksum) } else { after.latest = none }

  run_rules(before, after, edit tx)
  expect tx.broken_rule is not none
}

test "no patch is made from a release that doesn't read back as it was published" {
  upload = Upload { image: copy "abc".bytes, map: copy "base 0".bytes }
  release = Release {
    image: files.describe(:image, "abc"),
    map: files.describe(:map, "base 0"),
    fields: files.describe(:fields, [0]),
  }

  expect upload.build(release).image.bytes == "abc"

  changed = each(
    Upload { ..upload, image: copy "abd".bytes },
    Upload { ..upload, map: copy "base 0\nrel8 1".bytes },
  )
  expect changed.build(release) fails error.Error
}
