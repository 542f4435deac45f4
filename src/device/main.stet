// Brings a device's firmware up to date.
import cli
import error
import settings
import /share/checksums { Checksum }
import /share/client { Client }
import /share/patches
import ./download { Download }
import ./slots { Flash }

// Nothing writes an image or switches slots but Flash.install, whose claims say when it may.
claim never uses slots.Flash.write_image except [slots.Flash.install]
claim never uses slots.Flash.activate except [slots.Flash.install]

claim never uses files except [
  files.read,
  slots.open,
  slots.Flash.write_image,
  slots.Flash.activate,
  slots.Flash.save_field_table,
  slots.Flash.discard_journal,
  download.fetch,
]

// Updates the firmware in FLASH, a folder that stands for the device's two slots.
data Options {
  flash: cli.File,
  server: settings.Peer,  // the firmware server
}

Options is cli.Cli { flash as "FLASH" }

fn update(flash: Flash, edit server: Client) {
  image = flash.image(flash.active)
  checksum = checksums.of(image)
  loop {
    table = flash.field_table()
    :offer(offer) = server.ask(:offer(checksum, table.map(fields => checksums.of(fields))))
      else fail client.unexpected_reply()
    :download(file, latest) = offer else return Console.print("up to date")

    Download { contents, kept } = download.fetch(edit server, file, flash.journal_path())
    resumed = if kept > 0 { ", of which {kept} were kept from an earlier try" } else { "" }
    Console.print("downloaded {file.kind.name}: {file.size} bytes{resumed}")

    match file.kind {
      :fields => flash.save_field_table(flash.active, contents)
      :image => flash.install(contents, none, latest)
      :patch => {
        built = patches.apply_on_device(image, table else [], contents)
          else fail error.other("the patch doesn't apply")
        flash.install(built.image, built.field_table, latest)
      }
      :map => fail client.unexpected_reply()
    }

    flash.discard_journal()

    // After a field table, the device asks again for the patch.
    if file.kind is not :fields {
      spare = flash.active.other()
      return Console.print("slot {spare.name} is now active, with {checksums.text(latest)}")
    }
  }
}

fn main() {
  options = cli.read<Options>("device")
  flash = slots.open(options.flash.path())
  var server = client.connect(options.server)
  update(flash, edit server)
}
