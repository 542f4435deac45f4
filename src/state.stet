// What the server has saved.
import server/saved_state
import server/store
import /share/checksums { Checksum }
import /share/files { File, Kind }

data Block { contents: List<u8> }

// A file's kind and checksum, and the block's number.
type BlockKey = (Text, Checksum, Int)

// The team uploads an image and its map, and the server makes the field table from them.
pub data Release { image: File, map: File, fields: File }

// How to get from an older release to the latest. There's no patch if the image is as small.
pub data Comparison { patch: File? }

pub type State {
  pub readonly latest: Release? = none,
  releases: store.Table<Checksum, Release> = store.Table(),        // by the checksum of the image
  comparisons: store.Table<Checksum, Comparison> = store.Table(),  // by that of the older image
  files: store.Table<(Text, Checksum), File> = store.Table(),      // those that have blocks
  blocks: store.Table<BlockKey, Block, store.OnDisk> = store.Table(),
}

pub State is store.Tables

pub const database = saved_state.Database<State>.new()

pub State is saved_state.Stored {
  // This runs after every change, and nothing is saved if a rule is broken.
  fn rules(before: State, after: State, edit tx: saved_state.Tx) {
    images_are_kept = after.blocks.all_changes(
      before.blocks,
      ((kind, _, _), old_block, _) => kind != Kind.image.name or old_block is none,
    )
    tx.guard_rule("a published image is never changed or removed", images_are_kept)
  }
}

// Publishing an image again makes it the latest, and replaces its map.
pub fn State.publish(edit self, release: Release, image: [u8], map: [u8], fields: [u8]) {
  if @latest == release { return }
  @add_file(release.image, image)
  @add_file(release.map, map)
  @add_file(release.fields, fields)
  @releases.put(release.image.checksum, release)
  @latest = release
  @comparisons.clear()
}

pub fn State.release(self, image: Checksum) -> Release? {
  claim result == @releases.row(image)

  @releases.get(image)
}

pub fn State.comparison(self, image: Checksum) -> Comparison? {
  claim result == @comparisons.row(image)

  @comparisons.get(image)
}

// This is false if the comparison has been made, or the team has published since it was asked for.
pub fn State.needs_comparison(self, source: Release, latest: Release) -> Bool {
  @latest == latest
    and @release(source.image.checksum) == source
    and @comparison(source.image.checksum) is none
}

pub fn State.save_comparison(
  edit self,
  source: Release,
  latest: Release,
  patch: (File, List<u8>)?,
) {
  if not @needs_comparison(source, latest) { return }
  if patch is some((file, contents)) { @add_file(file, contents) }
  @comparisons.put(source.image.checksum, Comparison { patch: patch.map(((file, _)) => file) })
}

pub fn State.contents(self, file: File) -> List<u8> {
  var contents = List<u8>()
  for index in 0..file.block_count() {
    contents.append(@block(file.kind, file.checksum, index) else panic("a file is saved whole"))
  }

  contents
}

pub fn State.block(self, kind: Kind, file: Checksum, index: Int) -> List<u8>? {
  @blocks.get((kind.name, file, index))?.contents
}

// Removes a patch to an earlier release, or a map or field table that was replaced. Returns false
// if there's none left.
pub fn State.remove_unused_file(edit self) -> Bool {
  var used = Set<File>()
  for release in @releases.all().values() {
    used.extend([release.image, release.map, release.fields])
  }

  used.extend(@comparisons.all().values().filter_map(comparison => comparison.patch))

  file = @files.all().values().first_where(file => not used.has(file)) else return false
  @files.remove((file.kind.name, file.checksum))
  for index in 0..file.block_count() { @blocks.remove((file.kind.name, file.checksum, index)) }
  true
}

fn State.add_file(edit self, file: File, contents: [u8]) {
  if @files.has((file.kind.name, file.checksum)) { return }
  @files.insert((file.kind.name, file.checksum), file)
  for index, block in contents.chunks(files.block_size) {
    @blocks.put((file.kind.name, file.checksum, index), Block { contents: copy block })
  }
}
