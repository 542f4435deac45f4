// What the server has saved.
import server/saved_state
import server/store
import /share/checksums { Checksum }
import /share/files { File, Kind }

data Block { contents: List<u8> }

// A file's kind and checksum, and the block's number.
type BlockKey = (Text, Checksum, Int)

pub type State {
  pub readonly latest: File? = none,
  blocks: store.Table<BlockKey, Block, store.OnDisk> = store.Table(),
}

pub State is store.Tables

pub const database = saved_state.Database<State>.new()

pub State is saved_state.Stored {
  fn rules(_before: State, _after: State, edit _tx: saved_state.Tx) {}
}

pub fn State.publish(edit self, image: File, contents: [u8]) {
  @add_file(image, contents)
  @latest = image
}

pub fn State.block(self, kind: Kind, file: Checksum, index: Int) -> List<u8>? {
  @blocks.get((kind.name, file, index))?.contents
}

fn State.add_file(edit self, file: File, contents: [u8]) {
  for index, block in contents.chunks(files.block_size) {
    @blocks.put((file.kind.name, file.checksum, index), Block { contents: copy block })
  }
}
