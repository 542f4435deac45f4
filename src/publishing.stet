// Checks what the team has uploaded, and saves it.
import cores
import server/rules
import /share/files { File }
import /share/protocol { Refusal }
import ./state { database }

// Returns once the image is safely on disk.
pub fn publish(image: File, contents: [u8]) {
  is_intact = cores.compute(() => files.describe(:image, contents) == image) else fail Refusal.busy
  if not is_intact { fail Refusal.damaged }
  database.change(rules.no_caller(), (state, _) => state.publish(image, contents))
}
