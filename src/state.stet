// What the server has saved.
import error
import server/saved_state
import server/store
import /share/checksums { Checksum }
import /share/files { Blob, File, Kind }
import /share/maps { Build }
import /share/patches { Firmware }

data Block { contents: List<u8> }

// A file's kind and checksum.
type FileName = (Text, Checksum)

// A file's name, and the block's number.
type BlockKey = (Text, Checksum, Int)

// The team uploads an image and its map, and the server makes the field table from them.
pub data Release { image: File, map: File, fields: File }

// How to get from an older release to the latest. There's no patch if the image is as small.
pub data Comparison { patch: File? }

// What comparing two releases found.
pub type Finding { source: Release, latest: Release, patch: (File, List<u8>)? }
  claim if @patch is some((file, contents)) {
    file.is_of(contents) and is_patch_between(file, @source, @latest)
  }

pub fn Finding.new(source: Release, latest: Release, take patch: (File, List<u8>)?) -> Finding {
  proved require if patch is some((file, contents)) {
    file.is_of(contents) and is_patch_between(file, source, latest)
  }

  Finding { source, latest, patch }
}

pub type State {
  pub readonly latest: Release? = none,
  releases: store.Table<Checksum, Release> = store.Table(),        // by the checksum of the image
  comparisons: store.Table<Checksum, Comparison> = store.Table(),  // by that of the older image
  files: store.Table<(Text, Checksum), File> = store.Table(),      // those that have blocks
  blocks: store.Table<BlockKey, Block, store.OnDisk> = store.Table(),
}

pub State is store.Tables

pub const database = saved_state.Database<State>.new()

pub State is saved_state.Stored {
  // This runs after every change, and nothing is saved if a rule is broken.
  fn rules(before: State, after: State, edit tx: saved_state.Tx) {
    images_are_kept = after.blocks.all_changes(
      before.blocks,
      ((kind, _, _), old_block, _) => kind != Kind.image.name or old_block is none,
    )
    tx.guard_rule("a published image is never changed or removed", images_are_kept)

    releases_are_kept = after.releases.all_changes(before.releases, (_, _, now) => now is not none)
      and (before.latest is none or after.latest is not none)
    tx.guard_rule("a release is never forgotten", releases_are_kept)

    if not tx.skips_proof {
      proved require if before.is_valid() { after.is_valid() }
      proved require if before.is_valid() { images_are_kept }
      proved require releases_are_kept
    }
  }
}

// Publishing an image again makes it the latest, and replaces its map.
pub fn State.publish(edit self, image: Blob, map: Blob, fields: Blob) {
  require image.file.kind is :image, map.file.kind is :map, fields.file.kind is :fields
  claim @latest == Release { image: image.file, map: map.file, fields: fields.file }
  claim if (old self).is_valid() { @is_valid() and @keeps_images_of(old self) }

  release = Release { image: image.file, map: map.file, fields: fields.file }
  if @latest == release { return }
  @add_file(image)
  @add_file(map)
  @add_file(fields)
  @releases.put(release.image.checksum, release)
  @latest = release
  @comparisons.clear()
}

// Reads any of a release's files that are saved already, since `publish` doesn't write those again.
// The store only notices damage when a block is read, and then it fails the read.
pub fn State.read_back(self, release: Release) {
  for file in [release.image, release.map, release.fields] {
    if @files.has(name_of(file)) and not file.matches(@contents(file)) {
      panic("a file's blocks make up bytes with its checksum")
    }
  }
}

pub fn State.release(self, image: Checksum) -> Release? {
  claim result == @releases.row(image)

  @releases.get(image)
}

pub fn State.comparison(self, image: Checksum) -> Comparison? {
  claim result == @comparisons.row(image)

  @comparisons.get(image)
}

// This is false if the comparison has been made, or the team has published since it was asked for.
pub fn State.needs_comparison(self, source: Release, latest: Release) -> Bool {
  @latest == latest
    and @release(source.image.checksum) == source
    and @comparison(source.image.checksum) is none
}

pub fn State.save_comparison(edit self, finding: Finding) {
  claim @latest == old @latest and identical(@releases, old @releases)
  claim if (old self).needs_comparison(finding.source, finding.latest) {
    @comparison(finding.source.image.checksum) is some(saved) and saved.patch == finding.patch?.0
  }

  claim @comparisons.differs_only_at(old @comparisons, finding.source.image.checksum)
  claim if (old self).is_valid() { @is_valid() and @keeps_images_of(old self) }

  Finding { source, latest, patch } = finding
  if not @needs_comparison(source, latest) { return }
  if patch is some((file, contents)) { @add_file(Blob(file, contents)) }
  @comparisons.put(source.image.checksum, Comparison { patch: patch?.0 })
}

// A release's image and map. The map's bytes never leave this module.
pub type Upload { image: List<u8>, map: List<u8> }

pub fn State.upload(self, release: Release) -> Upload {
  Upload { image: @contents(release.image), map: @contents(release.map) }
}

// Devices know a release by its checksums, so a patch mustn't be made from anything else. That
// could happen if a later server read the same map in another way.
pub fn Upload.build(self, release: Release) -> Build {
  claim if succeeds {
    release.is_of(Firmware { image: result.image.bytes, field_table: result.image.field_table() })
  }

  build = maps.parse(@image, @map) catch _ { panic("the map was checked when it was published") }
  if not release.image.matches(build.image.bytes)
      or not release.fields.matches(build.image.field_table()) {
    fail error.other("a release doesn't read back as it was published")
  }

  build
}

fn State.contents(self, file: File) -> List<u8> {
  var contents = List<u8>()
  for index in 0..file.block_count() {
    contents.append(@block(file.kind, file.checksum, index) else panic("a file is saved whole"))
  }

  contents
}

// Returns a block that a caller may have.
pub fn State.public_block(self, kind: Kind, file: Checksum, index: Int) -> List<u8>? {
  // **Maps stay private.** The answer doesn't even depend on whether there's such a map.
  claim result == if kind is :map { none } else { @blocks.row((kind.name, file, index))?.contents }

  if kind.is_public { @block(kind, file, index) } else { none }
}

fn State.block(self, kind: Kind, file: Checksum, index: Int) -> List<u8>? {
  @blocks.get((kind.name, file, index))?.contents
}

// Removes a patch to an earlier release, or a map or field table that was replaced. Returns false
// if there's none left.
pub fn State.remove_unused_file(edit self) -> Bool {
  claim if (old self).is_valid() { @is_valid() and @keeps_images_of(old self) }

  used = @used_files()
  file = @files.all()
      .values()
      .first_where(file => file.kind is not :image and not used.has(name_of(file)))
    else return false
  @remove_file(file)
  true
}

fn State.used_files(self) -> Set<FileName> {
  claim every image: Checksum {
    if @releases.row(image) is some(release) {
      result.has(name_of(release.map)) and result.has(name_of(release.fields))
    }
  }

  claim every image: Checksum {
    if @comparisons.row(image)?.patch is some(patch) { result.has(name_of(patch)) }
  }

  var used = Set<FileName>()
  for release in @releases.all().values() {
    used.add(name_of(release.map))
    used.add(name_of(release.fields))
  }

  for comparison in @comparisons.all().values() {
    if comparison.patch is some(patch) { used.add(name_of(patch)) }
  }

  used
}

fn name_of(file: File) -> FileName { (file.kind.name, file.checksum) }

fn State.remove_file(edit self, file: File) {
  claim @files.differs_only_at(old @files, name_of(file)) and @files.row(name_of(file)) is none
  claim if (old self).files_are_whole() and (old @files).row(name_of(file)) == file {
    @files_are_whole()
  }

  claim if file.kind is not :image { @keeps_images_of(old self) }

  @files.remove(name_of(file))
  for index in 0..file.block_count() {
    invariant every key: BlockKey {
      @blocks.row(key)
        == if (key.0, key.1) == name_of(file) and 0 <= key.2 < index {
          none
        } else {
          (old @blocks).row(key)
        }
    }

    @blocks.remove((file.kind.name, file.checksum, index))
  }
}

fn State.add_file(edit self, blob: Blob) {
  claim @files.differs_only_at(old @files, name_of(blob.file)) and @has_file(blob.file)
  claim if (old self).files_are_whole() { @files_are_whole() and @keeps_images_of(old self) }

  (file, contents) = (blob.file, blob.contents)
  if @files.has(name_of(file)) { return }
  @files.insert(name_of(file), file)
  for index in 0..file.block_count() {
    invariant every key: BlockKey {
      if (key.0, key.1) == name_of(file) and 0 <= key.2 < index {
        @blocks.row(key) is some(block) and block.contents == block_of(contents, key.2)
      } else {
        @blocks.row(key) == (old @blocks).row(key)
      }
    }

    block = contents.chunk_up_to(index, files.block_size)
    @blocks.put((file.kind.name, file.checksum, index), Block { contents: copy block })
  }
}

// ## What's true of every state that the server saves

pub proof fn new_state_is_valid() { claim State {}.is_valid() }

pub spec fn State.is_valid(self) -> Bool {
  @files_are_whole()
    and (if @latest is some(latest) { @releases.row(latest.image.checksum) == latest })
    and (every image: Checksum {
      if @releases.row(image) is some(release) {
        release.image.checksum == image
          and release.has_right_kinds()
          and @has_file(release.image)
          and @has_file(release.map)
          and @has_file(release.fields)
      }
    })
    and every image: Checksum {
      if @comparisons.row(image)?.patch is some(patch) {
        @releases.row(image) is some(source)
          and @latest is some(latest)
          and is_patch_between(patch, source, latest)
          and @has_file(patch)
      }
    }
}

// Whether a device with the source's image and field table gets the target's from this patch. Each
// is known by its size and checksum.
pub spec fn is_patch_between(patch: File, source: Release, target: Release) -> Bool {
  patch.kind is :patch and any before: Firmware {
    any contents: List<u8> {
      source.is_of(before)
        and patch.is_of(contents)
        and patches.apply_on_device(before.image, before.field_table, contents) is some(after)
        and target.is_of(after)
    }
  }
}

pub spec fn Release.is_of(self, firmware: Firmware) -> Bool {
  @image.is_of(firmware.image) and @fields.is_of(firmware.field_table)
}

pub spec fn Release.has_right_kinds(self) -> Bool {
  @image.kind is :image and @map.kind is :map and @fields.kind is :fields
}

pub spec fn State.has_file(self, file: File) -> Bool { @files.row(name_of(file)) is not none }

// Each file's blocks make up bytes that have its checksum, and there are no other blocks.
spec fn State.files_are_whole(self) -> Bool {
  (every name: FileName {
    if @files.row(name) is some(file) {
      name == name_of(file) and any contents: List<u8> { has_blocks_of(@blocks, file, contents) }
    }
  })
    and every key: BlockKey {
      if @blocks.row(key) is not none {
        @files.row((key.0, key.1)) is some(file) and 0 <= key.2 < file.block_count()
      }
    }
}

spec fn has_blocks_of(
  blocks: store.Table<BlockKey, Block, store.OnDisk>,
  file: File,
  contents: [u8],
) -> Bool {
  contents.size == file.size and file.is_of(contents) and every index in 0..file.block_count() {
    blocks.row((file.kind.name, file.checksum, index)) is some(block)
      and block.contents == block_of(contents, index)
  }
}

spec fn block_of(contents: [u8], index: Int) -> [u8] {
  start = index * 16_384
  if 0 <= start <= contents.size { contents[start..min(start + 16_384, contents.size)] } else { [] }
}

spec fn State.keeps_images_of(self, before: State) -> Bool {
  every key: BlockKey {
    if key.0 == Kind.image.name and before.blocks.row(key) is not none {
      @blocks.row(key) == before.blocks.row(key)
    }
  }
}
