// Brings a device's firmware up to date, or switches it back to what it ran before.
import cli
import error
import io
import settings
import system
import /share/checksums { Checksum }
import /share/client { Client }
import /share/files { File }
import /share/packing
import /share/patches
import /share/protocol { Offer }
import ./download { Download }
import ./slots { Flash, Journal, NewImage }

// Nothing writes an image but Flash.install, or switches slots but that and Flash.go_back. Their
// claims say when they may.
claim never uses slots.Flash.write_image except [slots.Flash.install]
claim never uses slots.Flash.switch except [slots.Flash.install, slots.Flash.go_back]
claim never uses slots.Flash.activate except [slots.Flash.switch]

claim never uses files except [
  files.read,
  slots.open,
  slots.Flash.write_image,
  slots.Flash.activate,
  slots.Flash.save_field_table,
  slots.Flash.save_history,
  slots.Flash.discard_journal,
  download.fetch,
]

// Updates the firmware in FLASH, a folder that stands for the device's two slots.
data Options {
  flash: cli.File,
  server: cli.Setting?,  // the firmware server, which is needed unless --back is given
  back: Bool,            // switch back to the image that the device ran before, without a server
}

Options is cli.Cli { flash as "FLASH", server as "--server HOST:PORT" }

fn update(flash: Flash, edit server: Client) {
  // **One file, or a field table and then a patch,** whatever the server offers.
  claim download.fetch.calls.size <= 2
  claim before download.fetch(_, file, _, _) {
    every download.fetch(_, earlier, _, _) returned _ {
      earlier.kind is :fields and file.kind is :patch
    }
  }

  // The slot is checked against what the server last promised.
  claim before slots.Flash.install(_, _, expected) {
    last ask returned offer and offer is :download(_, latest) and latest == expected
  }

  // A patch is applied to the image and the table that the server was last told of, and the table
  // that it gives is the one that's saved.
  claim before patches.apply_on_device(old_image, old_table, _) {
    last ask(_, told_image, told_table) returned _
      and told_image == checksums.of(old_image)
      and (told_table else []) == old_table
  }

  claim before slots.Flash.install(_, new, _) {
    if last patches.apply_on_device returned some(made) {
      new is :patched(built, _) and built == made
    }
  }

  // **Only checked bytes lead back.** The image that's left is only recorded by the checksum that
  // the device had switched to, or by that of the bytes which this update has patched.
  claim before slots.Flash.save_history(_, _, saved) {
    if saved.previous is some(left) {
      (last slots.Flash.history(_, slot) returned some(found)
          and slot == flash.active
          and found.current == left)
        or (last patches.apply_on_device(old_image, _, _) returned some(_)
          and checksums.of(old_image) == left)
    }
  }

  // **A switch is a success.** Nothing fails after it. Nor does a run that switches use the
  // console, whose lost output would change the exit code.
  claim if fails { slots.Flash.install never returned _ }
  claim not Console.print called or not slots.Flash.install called

  image = flash.active_image()
  checksum = checksums.of(image)
  (offer, table) = ask_with_table(flash, edit server, checksum)
  :download(file, latest) = offer else return Console.print("up to date")
  new: NewImage = match file.kind {
    :image => :whole(fetch(flash, edit server, file))
    :patch => {
      built = patches.apply_on_device(image, table else [], fetch(flash, edit server, file))
        else fail error.other("the patch doesn't apply")
      :patched(built, from: checksum)
    }
    :fields | :map => fail client.unexpected_reply()
  }

  flash.install(new, latest)
  clear_downloads(flash)
  report_switch(flash, latest)
}

// Returns the server's offer, and the field table that it's for. If the server offers a table
// first, this fetches that and asks again.
fn ask_with_table(flash: Flash, edit server: Client, image: Checksum) -> (Offer, List<u8>?) {
  stored = flash.field_table()
  is_unreadable = stored is :unreadable
  var table = stored.contents()
  var offer = ask(edit server, image, table)
  if offer is :download(file, _) and file.kind is :fields {
    table = fetch_table(flash, edit server, file, is_unreadable)
    offer = ask(edit server, image, table)
    if offer is :download(next, _) and next.kind is not :patch {
      fail error.other("the update changed after its field table, so try again")
    }
  }

  (offer, table)
}

// Fetches the active image's field table, and keeps it in case the run is cut off during the patch.
// If the table's own file `is_unreadable`, it may be no easier to write, and a new one would keep
// its permissions. So the table then stays in a journal that the patch doesn't use.
fn fetch_table(flash: Flash, edit server: Client, file: File, is_unreadable: Bool) -> List<u8> {
  if is_unreadable { return fetch(flash, edit server, file, :stand_in) }

  table = fetch(flash, edit server, file)
  flash.save_field_table(flash.active, table)
  flash.discard_journal(:usual)
  table
}

// The device has switched by now, so a journal that's left doesn't fail the update.
fn clear_downloads(flash: Flash) {
  for journal in Journal.all {
    flash.discard_journal(journal) catch e { Log.line("couldn't clear away a download: {e}") }
  }
}

fn go_back(path: Path) {
  // **Going back loses nothing,** since it writes no image, no field table and no journal.
  claim never uses files except [
    files.read,
    slots.open,
    slots.Flash.save_history,
    slots.Flash.activate,
  ]
  claim never uses network

  // **A switch is a success,** as in an update.
  claim if fails { slots.Flash.go_back never returned _ }
  claim Console.print never called

  flash = slots.open(path, create: false)
  report_switch(flash, flash.go_back())
}

fn report_switch(flash: Flash, image: Checksum) {
  report("slot {flash.active.other().name} is now active, with {checksums.text(image)}")
}

// Prints a line that a run can succeed without.
fn report(line: Str) {
  io.write_stdout("{line}\n") catch e { Log.line("couldn't print {line}: {e}") }
}

fn ask(edit server: Client, image: Checksum, table: [u8]?) -> Offer {
  :offer(offer) = server.ask(:offer(image, table.map(fields => checksums.of(fields)), true))
    else fail client.unexpected_reply()
  offer
}

// Returns the file's plain bytes.
fn fetch(flash: Flash, edit server: Client, file: File, kept_in: Journal = :usual) -> List<u8> {
  Download { contents, kept } = download.fetch(edit server, file, flash, kept_in)
  plain = if file.plain_size is some(size) { unpack(contents, size) } else { contents }
  unpacked = file.plain_size.map(size => " ({size} unpacked)") else ""
  resumed = if kept > 0 { ", of which {kept} were kept from an earlier try" } else { "" }
  report("downloaded {file.kind.name}: {file.size} bytes{unpacked}{resumed}")
  plain
}

fn unpack(packed: [u8], plain_size: Size) -> List<u8> {
  packing.unpack(packed, plain_size) catch e {
    fail error.other("the download {system.unquoted_line(e.explanation)}")
  }
}

fn main() {
  options = cli.read<Options>("device")
  if options.back { return go_back(options.flash.path()) }

  // Going back ignores --server, so it's only checked here.
  address = options.server else fail cli.invalid("device", "--server is needed")
  peer = settings.parse_peer(address.setting())
    else fail cli.invalid("device", "--server has to be HOST:PORT, with both parts")
  flash = slots.open(options.flash.path(), create: true)
  var server = client.connect(peer)
  update(flash, edit server)
}
