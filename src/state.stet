// What the server has saved.
import error
import server/saved_state
import server/store
import /share/checksums { Checksum }
import /share/files { Blob, File, Kind }
import /share/maps { Build }
import /share/packing
import /share/patches { Firmware }

data Block { contents: List<u8> }

// The name of a file's kind, or its `packed_name`, and the file's checksum.
type FileName = (Text, Checksum)

// A file's name, and the block's number.
type BlockKey = (Text, Checksum, Int)

fn plain_name(kind: Kind, checksum: Checksum) -> FileName { (kind.name, checksum) }

fn packed_name(kind: Kind, checksum: Checksum) -> FileName { (kind.packed_name, checksum) }

fn name_of(file: File) -> FileName {
  File { kind, checksum, .. } = file
  if file.is_packed() { packed_name(kind, checksum) } else { plain_name(kind, checksum) }
}

fn block_key(name: FileName, index: Int) -> BlockKey { (name.0, name.1, index) }

spec fn name_in(key: BlockKey) -> FileName { (key.0, key.1) }

// The team uploads an image and its map, and the server makes the field table from them.
pub data Release { image: File, map: File, fields: File }

// How to get from an older release to the latest. There's no patch if the image is as small.
pub data Comparison { patch: File? }

// What comparing two releases found.
pub type Finding { source: Release, latest: Release, patch: (File, List<u8>)? }
  claim if @patch is some((file, contents)) {
    file.is_of(contents) and is_patch_between(file, @source, @latest)
  }

pub fn Finding.new(source: Release, latest: Release, take patch: (File, List<u8>)?) -> Finding {
  proved require if patch is some((file, contents)) {
    file.is_of(contents) and is_patch_between(file, source, latest)
  }

  Finding { source, latest, patch }
}

// A file, and what's sent for it. That's either its packed copy or the file itself.
pub data Parcel { plain: File, sent: File }

// What packing a file gave. There are only `contents` if it shrank.
pub type Packing { parcel: Parcel, contents: List<u8>? }
  claim @parcel.is_right()
  claim match @contents {
    none => @parcel.sent == @parcel.plain
    some(contents) => @parcel.sent.is_packed() and @parcel.sent.is_of(contents)
  }

// Devices that are sent a copy rely on it until the next release, so it's first unpacked as they
// will unpack it.
pub fn Packing.new(plain: File, contents: [u8]) -> Packing {
  claim if succeeds { result.parcel.plain == plain }

  packed = packing.pack(contents)
    else return Packing { parcel: Parcel { plain, sent: plain }, contents: none }
  if not plain.matches(packing.unpack(packed, plain.size)) {
    fail error.other("the packed copy doesn't unpack to its file")
  }

  sent = File { ..files.describe(plain.kind, packed), plain_size: plain.size }
  Packing { parcel: Parcel { plain, sent }, contents: packed }
}

pub type State {
  pub readonly latest: Release? = none,
  releases: store.Table<Checksum, Release> = store.Table(),        // by the checksum of the image
  comparisons: store.Table<Checksum, Comparison> = store.Table(),  // by that of the older image
  parcels: store.Table<FileName, Parcel> = store.Table(),          // by the name of the plain file
  files: store.Table<FileName, File> = store.Table(),              // those that have blocks
  blocks: store.Table<BlockKey, Block, store.OnDisk> = store.Table(),
}

pub State is store.Tables

pub const database = saved_state.Database<State>.new()

pub State is saved_state.Stored {
  // This runs after every change, and nothing is saved if a rule is broken.
  fn rules(before: State, after: State, edit tx: saved_state.Tx) {
    images_are_kept = after.blocks.all_changes(
      before.blocks,
      ((kind, _, _), old_block, _) => kind != Kind.image.name or old_block is none,
    )
    tx.guard_rule("a published image is never changed or removed", images_are_kept)

    releases_are_kept = after.releases.all_changes(before.releases, (_, _, now) => now is not none)
      and (before.latest is none or after.latest is not none)
    tx.guard_rule("a release is never forgotten", releases_are_kept)

    if not tx.skips_proof {
      proved require if before.is_valid() { after.is_valid() }
      proved require if before.is_valid() { images_are_kept }
      proved require releases_are_kept
    }
  }
}

// ## Releases

// Publishing an image again makes it the latest, and replaces its map.
pub fn State.publish(edit self, image: Blob, map: Blob, fields: Blob) {
  require image.file.kind is :image, map.file.kind is :map, fields.file.kind is :fields
  require not image.file.is_packed(), not fields.file.is_packed()
  claim @latest == Release { image: image.file, map: map.file, fields: fields.file }
  claim if (old self).is_valid() { @is_valid() and @keeps_images_of(old self) }

  release = Release { image: image.file, map: map.file, fields: fields.file }
  if @latest == release { return }
  @add_file(image)
  @add_file(map)
  @add_file(fields)
  @releases.put(release.image.checksum, release)
  @latest = release
  @comparisons.clear()

  offered = @plain_files_on_offer()
  for name in @parcels.all().keys().filter(name => not offered.has(name)) { @parcels.remove(name) }
}

// The plain files that some device could be offered now.
fn State.plain_files_on_offer(self) -> Set<FileName> {
  var offered = @saved_patches()
  for release in @releases.all().values() {
    offered.add(name_of(if release == @latest { release.image } else { release.fields }))
  }

  offered
}

pub fn State.release(self, image: Checksum) -> Release? {
  claim result == @releases.row(image)

  @releases.get(image)
}

// Fails if the disk has damaged one of a release's files that's saved already, since `publish`
// doesn't write those again.
pub fn State.check_saved_files(self, release: Release) {
  for file in [release.image, release.map, release.fields] {
    if @files.has(name_of(file)) and not file.matches(@contents(file)) {
      panic("a file's blocks make up bytes with its checksum")
    }
  }
}

// A release's image and map. The map's bytes never leave this module.
pub type Upload { image: List<u8>, map: List<u8> }

pub fn State.upload(self, release: Release) -> Upload {
  Upload { image: @contents(release.image), map: @contents(release.map) }
}

// Devices know a release by its checksums, so a patch mustn't be made from anything else. That
// could happen if a later server read the same map in another way.
pub fn Upload.build(self, release: Release) -> Build {
  claim if succeeds {
    release.is_of(Firmware { image: result.image.bytes, field_table: result.image.field_table() })
  }

  build = maps.parse(@image, @map) catch _ { panic("the map was checked when it was published") }
  if not release.image.matches(build.image.bytes)
      or not release.fields.matches(build.image.field_table()) {
    fail error.other("a release doesn't read back as it was published")
  }

  build
}

// ## Patches

pub fn State.comparison(self, image: Checksum) -> Comparison? {
  claim result == @comparisons.row(image)

  @comparisons.get(image)
}

// This is false if the comparison has been made, or the team has published since it was asked for.
pub fn State.needs_comparison(self, source: Release, latest: Release) -> Bool {
  @latest == latest
    and @release(source.image.checksum) == source
    and @comparison(source.image.checksum) is none
}

pub fn State.save_comparison(edit self, finding: Finding) {
  claim @latest == old @latest and identical(@releases, old @releases)
  claim if (old self).needs_comparison(finding.source, finding.latest) {
    @comparison(finding.source.image.checksum) is some(saved) and saved.patch == finding.patch?.0
  }

  claim @comparisons.differs_only_at(old @comparisons, finding.source.image.checksum)
  claim if (old self).is_valid() { @is_valid() and @keeps_images_of(old self) }

  Finding { source, latest, patch } = finding
  if not @needs_comparison(source, latest) { return }
  if patch is some((file, contents)) { @add_file(Blob(file, contents)) }
  @comparisons.put(source.image.checksum, Comparison { patch: patch?.0 })
}

// ## Packed copies

// What's sent for this file to a caller that can unpack, or none if it hasn't been packed yet.
pub fn State.parcel(self, plain: File) -> Parcel? {
  spec saved = @parcels.row(name_of(plain))
  claim result == if saved?.plain == plain { saved } else { none }

  parcel = try @parcels.get(name_of(plain))
  if parcel.plain == plain { parcel } else { none }
}

// This is false if the file has been packed, or a release has withdrawn it since it was asked for.
pub fn State.needs_packing(self, plain: File) -> Bool {
  @parcel(plain) is none and @plain_files_on_offer().has(name_of(plain))
}

pub fn State.save_packing(edit self, made: Packing) {
  claim @latest == old @latest and identical(@releases, old @releases)
  claim if (old self).needs_packing(made.parcel.plain) { @parcel(made.parcel.plain) == made.parcel }
  claim if (old self).is_valid() { @is_valid() and @keeps_images_of(old self) }

  Packing { parcel, contents } = made
  if not @needs_packing(parcel.plain) { return }
  if contents is some(packed) { @add_file(Blob(parcel.sent, packed)) }
  @parcels.put(name_of(parcel.plain), parcel)
}

// ## Reading files
// The store only notices damage when a block is read, and then it fails the read.

// Returns a file that has to be there. It may be a map, so other modules use `public_contents`.
fn State.contents(self, file: File) -> List<u8> {
  var contents = List<u8>()
  for index in 0..file.block_count() {
    contents.append(@block(name_of(file), index) else panic("a file is saved whole"))
  }

  contents
}

fn State.block(self, name: FileName, index: Int) -> List<u8>? {
  @blocks.get(block_key(name, index))?.contents
}

// Returns what a caller would get for all of a file's blocks, or none if it can't have that file.
pub fn State.public_contents(self, file: File) -> List<u8>? {
  var contents = List<u8>()
  for index in 0..file.block_count() {
    contents.append(try @public_block(file.kind, file.checksum, index))
  }

  contents
}

// Returns a block that a caller may have, of a plain file or a packed one.
pub fn State.public_block(self, kind: Kind, file: Checksum, index: Int) -> List<u8>? {
  // **Maps stay private.** The answer doesn't even depend on whether there's such a map.
  spec plain = @blocks.row((kind.name, file, index))?.contents
  spec packed = @blocks.row((kind.packed_name, file, index))?.contents
  claim result == if kind is :map { none } else { plain else packed }

  if not kind.is_public { return none }
  @block(plain_name(kind, file), index) else @block(packed_name(kind, file), index)
}

// ## Adding and removing files

// Removes a patch to an earlier release, a map or field table that was replaced, or a packed copy
// that's no longer offered. Returns false if there's none left.
pub fn State.remove_unused_file(edit self) -> Bool {
  claim if (old self).is_valid() { @is_valid() and @keeps_images_of(old self) }

  to_keep = @files_to_keep()
  file = @files.all()
      .values()
      .first_where(file => not file.is_plain_image() and not to_keep.has(name_of(file)))
    else return false
  @remove_file(file)
  true
}

// Plain images are kept for good, so they needn't be among these.
fn State.files_to_keep(self) -> Set<FileName> {
  claim every image: Checksum {
    if @releases.row(image) is some(release) {
      result.has(name_of(release.map)) and result.has(name_of(release.fields))
    }
  }

  claim every image: Checksum {
    if @comparisons.row(image)?.patch is some(patch) { result.has(name_of(patch)) }
  }

  claim every name: FileName {
    if @parcels.row(name) is some(parcel) { result.has(name_of(parcel.sent)) }
  }

  var names = Set<FileName>()
  for release in @releases.all().values() {
    names.add(name_of(release.map))
    names.add(name_of(release.fields))
  }

  names.union(@saved_patches()).union(@files_sent_with_gzip())
}

fn State.saved_patches(self) -> Set<FileName> {
  claim every image: Checksum {
    if @comparisons.row(image)?.patch is some(patch) { result.has(name_of(patch)) }
  }

  var names = Set<FileName>()
  for comparison in @comparisons.all().values() {
    if comparison.patch is some(patch) { names.add(name_of(patch)) }
  }

  names
}

// The packed copies, and the files that were found not to shrink.
fn State.files_sent_with_gzip(self) -> Set<FileName> {
  claim every name: FileName {
    if @parcels.row(name) is some(parcel) { result.has(name_of(parcel.sent)) }
  }

  var names = Set<FileName>()
  for parcel in @parcels.all().values() { names.add(name_of(parcel.sent)) }
  names
}

fn State.remove_file(edit self, file: File) {
  claim @files.differs_only_at(old @files, name_of(file)) and @files.row(name_of(file)) is none
  claim if (old self).files_are_whole() and (old @files).row(name_of(file)) == file {
    @files_are_whole()
  }

  claim if not file.is_plain_image() { @keeps_images_of(old self) }

  @files.remove(name_of(file))
  for index in 0..file.block_count() {
    invariant every key: BlockKey {
      @blocks.row(key)
        == if name_in(key) == name_of(file) and 0 <= key.2 < index {
          none
        } else {
          (old @blocks).row(key)
        }
    }

    @blocks.remove(block_key(name_of(file), index))
  }
}

fn State.add_file(edit self, blob: Blob) {
  claim @files.differs_only_at(old @files, name_of(blob.file)) and @has_file(blob.file)
  claim if (old self).files_are_whole() { @files_are_whole() and @keeps_images_of(old self) }

  (file, contents) = (blob.file, blob.contents)
  if @files.has(name_of(file)) { return }
  @files.insert(name_of(file), file)
  for index in 0..file.block_count() {
    invariant every key: BlockKey {
      if name_in(key) == name_of(file) and 0 <= key.2 < index {
        @blocks.row(key) is some(block) and block.contents == block_of(contents, key.2)
      } else {
        @blocks.row(key) == (old @blocks).row(key)
      }
    }

    block = contents.chunk_up_to(index, files.block_size)
    @blocks.put(block_key(name_of(file), index), Block { contents: copy block })
  }
}

// ## What's true of every state that the server saves

pub proof fn new_state_is_valid() { claim State {}.is_valid() }

pub spec fn State.is_valid(self) -> Bool {
  @files_are_whole()
    and (if @latest is some(latest) { @releases.row(latest.image.checksum) == latest })
    and (every image: Checksum {
      if @releases.row(image) is some(release) {
        release.image.checksum == image
          and release.has_right_kinds()
          and @has_file(release.image)
          and @has_file(release.map)
          and @has_file(release.fields)
      }
    })
    and (every image: Checksum {
      if @comparisons.row(image)?.patch is some(patch) {
        @releases.row(image) is some(source)
          and @latest is some(latest)
          and is_patch_between(patch, source, latest)
          and @has_file(patch)
      }
    })
    and every name: FileName {
      if @parcels.row(name) is some(parcel) {
        parcel.is_right() and (parcel.sent == parcel.plain or @has_file(parcel.sent))
      }
    }
}

// Whether what's sent is the file itself, or fewer bytes that a device unpacks to that file.
pub spec fn Parcel.is_right(self) -> Bool {
  @sent == @plain or (@sent.size < @plain.size and unpacks_to(@sent, @plain))
}

// The first `returns` makes this false, and not undefined, if unpacking would run out of memory.
spec fn unpacks_to(packed: File, plain: File) -> Bool {
  packed.kind == plain.kind and packed.plain_size == plain.size and any contents: List<u8> {
    packed.is_of(contents)
      and packing.unpack(contents, plain.size) returns _
      and packing.unpack(contents, plain.size) returns unpacked
      and plain.is_of(unpacked)
  }
}

// Whether a device with the source's image and field table gets the target's from this patch. Each
// is known by its size and checksum.
pub spec fn is_patch_between(patch: File, source: Release, target: Release) -> Bool {
  patch.kind is :patch and not patch.is_packed() and any before: Firmware {
    any contents: List<u8> {
      source.is_of(before)
        and patch.is_of(contents)
        and patches.apply_on_device(before.image, before.field_table, contents) is some(after)
        and target.is_of(after)
    }
  }
}

pub spec fn Release.is_of(self, firmware: Firmware) -> Bool {
  @image.is_of(firmware.image) and @fields.is_of(firmware.field_table)
}

pub spec fn Release.has_right_kinds(self) -> Bool {
  @image.is_plain_image()
    and @map.kind is :map
    and @fields.kind is :fields
    and not @fields.is_packed()
}

pub spec fn State.has_file(self, file: File) -> Bool { @files.row(name_of(file)) is not none }

// Each file's blocks make up bytes that have its checksum, and there are no other blocks.
spec fn State.files_are_whole(self) -> Bool {
  (every name: FileName {
    if @files.row(name) is some(file) {
      name == name_of(file) and any contents: List<u8> { has_blocks_of(@blocks, file, contents) }
    }
  })
    and every key: BlockKey {
      if @blocks.row(key) is not none {
        @files.row(name_in(key)) is some(file) and 0 <= key.2 < file.block_count()
      }
    }
}

spec fn has_blocks_of(
  blocks: store.Table<BlockKey, Block, store.OnDisk>,
  file: File,
  contents: [u8],
) -> Bool {
  contents.size == file.size and file.is_of(contents) and every index in 0..file.block_count() {
    blocks.row(block_key(name_of(file), index)) is some(block)
      and block.contents == block_of(contents, index)
  }
}

spec fn block_of(contents: [u8], index: Int) -> [u8] {
  start = index * 16_384
  if 0 <= start <= contents.size { contents[start..min(start + 16_384, contents.size)] } else { [] }
}

spec fn State.keeps_images_of(self, before: State) -> Bool {
  every key: BlockKey {
    if key.0 == Kind.image.name and before.blocks.row(key) is not none {
      @blocks.row(key) == before.blocks.row(key)
    }
  }
}
