// Brings a device's firmware up to date.
import cli
import error
import settings
import /share/checksums { Checksum }
import /share/client { Client }
import /share/images
import /share/patches
import ./download
import ./slots { Flash }

// Nothing writes an image or switches slots but Flash.install, whose claims say when it may.
claim never uses slots.Flash.write_image except [slots.Flash.install]
claim never uses slots.Flash.activate except [slots.Flash.install]

// Updates the firmware in FLASH, a folder that stands for the device's two slots.
data Options {
  flash: cli.File,
  server: settings.Peer,  // the firmware server
}

Options is cli.Cli { flash as "FLASH" }

fn update(flash: Flash, edit server: Client) {
  image = flash.image(flash.active)
  checksum = checksums.of(image)

  // After a field table, the device asks again.
  loop {
    table = flash.field_table()
    :offer(offer) = server.ask(:offer(checksum, table.map(fields => checksums.of(fields))))
      else fail client.unexpected_reply()
    :download(file, latest) = offer else return Console.print("up to date")

    contents = download.fetch(edit server, file)
    Console.print("downloaded {file.kind.name}: {file.size} bytes")

    match file.kind {
      :fields => {
        flash.save_field_table(flash.active, contents)
        continue
      }
      :image => flash.install(contents, none, latest)
      :patch => {
        built = patched(image, table, contents) else fail error.other("the patch doesn't apply")
        flash.install(built.bytes, built.field_table(), latest)
      }
      :map => fail client.unexpected_reply()
    }

    return Console.print(
      "slot {flash.active.other().name} is now active, with {checksums.text(latest)}"
    )
  }
}

fn patched(image: [u8], table: [u8]?, patch: [u8]) -> images.Image? {
  patches.apply(try images.with_field_table(copy image, try table), patch)
}

fn main() {
  options = cli.read<Options>("device")
  flash = slots.open(options.flash.path())
  var server = client.connect(options.server)
  update(flash, edit server)
}
