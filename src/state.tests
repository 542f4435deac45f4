import server/saved_state { fake_tx, run_rules }

fn blob(kind: Kind, contents: [u8]) -> Blob { Blob(files.describe(kind, contents), contents) }

fn published(
  edit state: State,
  image: [u8],
  map: Str,
  table: Str = "one table for all",
) -> Release {
  state.publish(blob(:image, image), blob(:map, map), blob(:fields, table))
  state.latest else panic("nothing was published")
}

test "a patch isn't saved if the team published while it was being made" {
  var state = State {}
  (first, second) = (published(edit state, "first", "map"), published(edit state, "second", "map"))
  _ = published(edit state, each("first", "second", "third"), "another map")
  stale = (files.describe(:patch, "stale"), copy "stale".bytes)
  state.save_comparison(Finding(first, second, stale))
  expect state.comparison(first.image.checksum) is none
}

test "a replaced map is removed only once no release has it" {
  var state = State {}
  (first, _) = (published(edit state, "first", "map"), published(edit state, "second", "map"))
  _ = published(edit state, "second", "another map")
  expect not state.remove_unused_file()

  _ = published(edit state, "first", "another map")
  expect state.remove_unused_file() and not state.remove_unused_file()
  expect state.block(name_of(first.map), 0) is none
  expect state.contents(first.fields) == "one table for all"
}

test "a change that rewrites or removes an image's block is refused" {
  var before = State {}
  key = ("image", published(edit before, "first", "map").image.checksum, 0)
  var after = copy before, tx = fake_tx("", Clock.now())
  if each(true, false) {
    after.blocks.remove(key)
  } else {
    after.blocks.put(key, Block { contents: [0] })
  }

  run_rules(before, after, edit tx)
  expect tx.broken_rule is not none
}

test "a change that forgets a release is refused" {
  var before = State {}
  first = published(edit before, "first", "map")
  var after = copy before, tx = fake_tx("", Clock.now())
  if each(true, false) { after.releases.remove(first.image.checksum) } else { after.latest = none }

  run_rules(before, after, edit tx)
  expect tx.broken_rule is not none
}

test "no patch is made from a release that doesn't read back as it was published" {
  upload = Upload { image: copy "abc".bytes, map: copy "base 0".bytes }
  release = Release {
    image: files.describe(:image, "abc"),
    map: files.describe(:map, "base 0"),
    fields: files.describe(:fields, [0]),
  }

  expect upload.build(release).image.bytes == "abc"

  changed = each(
    Upload { ..upload, image: copy "abd".bytes },
    Upload { ..upload, map: copy "base 0\nrel8 1".bytes },
  )
  expect changed.build(release) fails error.Error
}

// ## Packed copies

// Text that shrinks.
fn long(word: Str) -> Text { word.repeat(100) }

// Packs a file, and returns the copy.
fn packed(edit state: State, plain: File) -> File {
  state.save_packing(Packing(plain, state.contents(plain)))
  parcel = state.parcel(plain) else panic("it wasn't saved")
  expect parcel.sent.is_packed() and is_served(state, parcel.sent)
  parcel.sent
}

fn is_served(state: State, file: File) -> Bool {
  state.public_block(file.kind, file.checksum, 0) is some(block) and file.matches(block)
}

fn tidy(edit state: State) {
  while state.remove_unused_file() {}
}

test "a file that doesn't shrink is remembered, and has no copy" {
  var state = State {}
  image = published(edit state, "short", "map").image
  expect state.needs_packing(image)
  state.save_packing(Packing(image, "short"))
  expect state.parcel(image) == Parcel { plain: image, sent: image }
  expect not state.needs_packing(image) and state.files.size() == 3
}

test "no packed copy is made that doesn't unpack to its file" {
  expect Packing(files.describe(:image, long("a")), long("b")) fails error.Error
}

test "a packed copy isn't saved if a release withdrew its file while it was being made" {
  var state = State {}
  first = published(edit state, long("first"), "map")
  _ = published(edit state, long("second"), "map")
  state.save_packing(Packing(first.image, long("first")))
  expect state.parcel(first.image) is none and state.files.size() == 4
}

test "a release removes exactly the packed copies that can't be offered any more" {
  var state = State {}
  first = published(edit state, long("first"), "map 1", long("table 1"))
  second = published(edit state, long("second"), "map 2", long("table 2"))
  patch = files.describe(:patch, long("patch"))
  state.save_comparison(Finding(first, second, (patch, copy long("patch").bytes)))
  var copies = List<File>()
  for file in [second.image, first.fields, patch] { copies.push(packed(edit state, file)) }

  (image, map, table, kept) = each(
    ("second", "map 2", "table 2", "image fields patch"),
    ("second", "map 3", "table 3", "image fields"),
    ("third", "map 3", "table 3", "fields"),
    ("first", "map 1", "table 1", ""),
    ("first", "map 3", "table 3", ""),
  )
  _ = published(edit state, long(image), map, long(table))
  tidy(edit state)
  expect copies.filter(file => is_served(state, file)).map(file => file.kind.name).join(" ") == kept
  expect state.parcels.size() == kept.words().count()
  expect is_served(state, first.image) and is_served(state, second.image)
}

test "an image is kept for good even if it has the very bytes of a packed copy" {
  var state = State {}
  bytes = packing.pack(long("first")) else panic("it shrinks")
  if each(true, false) { _ = published(edit state, bytes, "map") }
  _ = packed(edit state, published(edit state, long("first"), "map").image)
  twin = published(edit state, bytes, "map").image
  _ = published(edit state, "last", "map")
  tidy(edit state)
  expect is_served(state, twin)
}
