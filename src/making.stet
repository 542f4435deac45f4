// Makes a patch or a packed copy when the first device needs it, and saves it for the others.
import cores
import error
import server/rules
import server/store
import /share/files { File }
import ./matching
import ./state { database, Finding, Packing, Release, State, Upload }

// An older release and the latest, which a patch leads between.
pub data Pair { source: Release, latest: Release }

pub fn compare(pair: Pair) {
  Pair { source, latest } = pair
  state = database.state()
  if not state.needs_comparison(source, latest) { return }

  (before, after) = (load(state, source), load(state, latest))
  finding = cores.compute(() => compare_uploads(before, source, after, latest))
    else fail error.other("the server is stopping")
  database.change(rules.no_caller(), (draft, _) => draft.save_comparison(finding))
}

fn load(state: Frozen<State>, release: Release) -> Upload {
  store.read_state(state, saved => saved.upload(release))
}

fn compare_uploads(
  old_upload: Upload,
  source: Release,
  new_upload: Upload,
  latest: Release,
) -> Finding {
  // The patch is dropped exactly if it's no smaller than the image.
  claim before Finding.new(from, to, kept) {
    from == source
      and to == latest
      and last matching.make_patch returned made
      and (kept is none) == (made.size >= latest.image.size)
  }

  (before, after) = (old_upload.build(source), new_upload.build(latest))
  patch = matching.make_patch(before, after)
  if patch.size >= after.image.bytes.size { return Finding(source, latest, none) }
  Finding(source, latest, (files.describe(:patch, patch), patch))
}

pub fn pack(file: File) {
  state = database.state()
  if not state.needs_packing(file) { return }

  contents = store.read_state(state, saved => saved.public_contents(file))
    else panic("a file that's on offer is saved, and isn't a map")
  made =
    cores.compute(() => Packing(file, contents)) else fail error.other("the server is stopping")
  database.change(rules.no_caller(), (draft, _) => draft.save_packing(made))
}
