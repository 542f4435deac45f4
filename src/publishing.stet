// Checks what the team has uploaded, and saves it.
import cores
import tasks
import server/rules
import server/saved_state
import server/store
import /share/files { Blob, File }
import /share/maps
import /share/protocol { Refusal }
import ./state { database, Release, State }

// Returns once the release is safely on disk.
pub fn publish(image: File, image_bytes: [u8], map: File, map_bytes: [u8]) {
  claim if succeeds {
    any save(saved, _, _) returned _ { saved.file == image }
  }

  // **Maps stay private.** Of the two files that callers can fetch, one is the image, and the other
  // is the field table of the image and map that were uploaded.
  claim before save(saved_image, saved_map, table) {
    saved_image.file == image
      and saved_map.file == map
      and maps.parse(image_bytes, map_bytes) returns build
      and table.contents == build.image.field_table()
  }

  (fields, table) = cores.compute(() => {
    if not image.matches(image_bytes) or not map.matches(map_bytes) { fail Refusal.damaged }
    made = maps.parse(copy image_bytes, map_bytes).image.field_table()

    // A field takes fewer bytes in the table than its line does in the map, so this fits.
    (files.describe(:fields, made), made)
  }) else fail Refusal.busy

  save(Blob(image, image_bytes), Blob(map, map_bytes), Blob(fields, table))

  // The release is out even if this fails, and the next one will try again. The store stops the
  // task that removes a damaged file, so that mustn't be the one that replies.
  tasks.isolated(() => remove_unused_files()) catch e { Log.line("can't remove old files: {e}") }
}

fn save(image: Blob, map: Blob, fields: Blob) {
  claim if succeeds {
    saved_state.Database.change returned _ and State.publish(_, image, map, fields) returned _
  }

  release = Release { image: image.file, map: map.file, fields: fields.file }
  store.read_state(database.state(), state => state.check_saved_files(release))
  database.change(rules.no_caller(), (state, _) => state.publish(image, map, fields))
}

// Each file takes a change of its own, so that no change is large.
fn remove_unused_files() {
  while database.change(rules.no_caller(), (state, _) => state.remove_unused_file()) {}
}
