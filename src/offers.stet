// Decides what a device should download. A patch is made when the first device needs it, and saved
// for the others.
import cores
import tasks
import server/rules
import server/slots
import server/store
import /share/checksums { Checksum }
import /share/files { File }
import /share/maps { Build }
import /share/patches
import /share/protocol { Offer, Refusal }
import ./matching
import ./state { database, Release, State }

const max_wait_for_patch = 45s

// `image` and `fields` are the checksums of what the device has.
pub fn offer_for(image: Checksum, fields: Checksum?) -> Offer {
  loop {
    state = database.state()
    latest = state.latest else fail Refusal.empty
    whole = Offer.download(latest.image, latest.image.checksum)
    if image == latest.image.checksum { return :current }
    source = state.release(image) else return whole

    if state.comparison(source) is some(comparison) {
      missing = if fields == source.fields.checksum { none } else { some(source.fields) }
      return :download(
        next_download(latest.image, comparison.patch, missing),
        latest.image.checksum,
      )
    }

    // The team may publish during this wait, so look at the state again afterward.
    if not compare_in_turn(source, latest) { return whole }
  }
}

// A device that's missing its field table has to fetch that before it can use the patch.
fn next_download(image: File, patch: File?, missing: File?) -> File {
  // **Never more than the image.** A patch is only used if all that it takes is smaller.
  spec is_smaller = patch is some(file) and file.size + (missing?.size else 0) < image.size
  claim result.size <= image.size
  claim if is_smaller { some(result) == (missing else patch) } else { result == image }

  file = patch else return image
  match missing {
    none => if file.size < image.size { file } else { image }
    some(table) => if table.size + file.size < image.size { table } else { image }
  }
}

// Comparing takes many times an image's size in memory, so callers take turns. Returns false if it
// ran out of memory or the store failed, which needn't keep a device from getting the whole image.
fn compare_in_turn(source: Release, latest: Release) -> Bool {
  slots.run_when_free("comparing", () => 1, max_wait_for_patch, () => {
    tasks.isolated(() => compare(source, latest)) catch e {
      if e is Refusal(reason) { fail reason }
      Log.line("can't make a patch, so the whole image is offered: {e}")
      return false
    }

    true
  }) else fail Refusal.busy
}

fn compare(source: Release, latest: Release) {
  state = database.state()
  if not state.needs_comparison(source, latest) { return }

  (before, after) = (load(state, source), load(state, latest))
  patch = cores.compute(() => make_patch(before.build(), after.build())) else fail Refusal.busy
  database.change(rules.no_caller(), (draft, _) => draft.save_comparison(source, latest, patch))
}

data Upload { image: List<u8>, map: List<u8> }

fn load(state: Frozen<State>, release: Release) -> Upload {
  store.read_state(state, saved => Upload {
    image: saved.contents(release.image),
    map: saved.contents(release.map),
  })
}

fn Upload.build(self) -> Build {
  maps.parse(@image, @map) catch _ { panic("the map was checked when it was published") }
}

// Returns none if the patch is no smaller than the image.
fn make_patch(before: Build, after: Build) -> (File, List<u8>)? {
  patch = patches.make(before.image, after.image, matching.find_moves(before, after))
  if patch.size >= after.image.bytes.size { return none }
  (files.describe(:patch, patch), patch)
}
