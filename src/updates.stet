// Counts what a connection's update has been offered, so that it never takes more than the image.
import /share/checksums { Checksum }
import /share/files { File }
import /share/protocol { Offer, Refusal }
import ./choice { Device, Plan }
import ./offers

// One connection's update, which takes a second offer if its first was a field table.
pub type Update { progress: Progress? = none }

// The device with `image` was offered `table`, which brings its downloads to `total` bytes.
// `left_plain` is the latest image, if that counted as plain though the device can unpack.
data Progress { image: Checksum, table: Checksum, total: Size, left_plain: File? }

pub fn Update.new() -> Update {
  claim result.progress is none

  Update {}
}

pub fn Update.offer_for(edit self, device: Device) -> Offer {
  // Every download that's offered was prepared for this device, and has been counted.
  claim before offers.prepare(for_device, left_plain) {
    for_device == device and left_plain == (old self).progress_of(device)?.left_plain
  }

  claim before Update.offer(_, for_device, plan) {
    for_device == device and last offers.prepare returned prepared and prepared == plan
  }

  claim if succeeds {
    (result is :current and offers.prepare returned none)
      or (last Update.offer returned offer and offer == result)
  }

  plan = offers.prepare(device, @progress_of(device)?.left_plain) else return :current
  @offer(device, plan)
}

// The team may have published since the device was offered its table. If the rest would now take
// the update past the whole image, it's withdrawn, as a patch is that a release has overtaken.
fn Update.offer(edit self, device: Device, plan: Plan) -> Offer {
  // **Never more than the image,** counting the tables that the device has come back with, and each
  // file as it's sent. Nothing else is refused.
  spec total = (old self).fetched(device) + plan.first().sent.size
  claim succeeds == (total <= plan.image.sent.size)
  claim if succeeds {
    result == :download(plan.first().sent, plan.image.plain.checksum)
  }

  // Only the same device, coming back with the table that it was just offered, has fetched any.
  claim if succeeds {
    every next: Device {
      goes_on = plan.first().plain.kind is :fields
        and next.image == device.image
        and next.fields == plan.first().plain.checksum
      @fetched(next) == if goes_on { total } else { 0 }
    }
  }

  // An image is only left plain for the next offer if that's how it counted in this one.
  claim if succeeds and @progress?.left_plain is some(image) {
    image == plan.image.plain and not plan.image.sent.is_packed()
  }

  (file, latest) = (plan.first(), plan.image)
  fetched = @fetched(device)
  if fetched + file.sent.size > latest.sent.size { fail Refusal.missing }
  @progress = if file.plain.kind is :fields {
    Progress {
      image: device.image,
      table: file.plain.checksum,
      total: fetched + file.sent.size,
      left_plain: if device.can_unpack and not latest.sent.is_packed() {
        latest.plain
      } else {
        none
      },
    }
  } else {
    none
  }

  :download(file.sent, latest.plain.checksum)
}

// A caller that doesn't come back with the table that it was offered is beginning another update.
fn Update.progress_of(self, device: Device) -> Progress? {
  progress = try @progress
  if device.image == progress.image and device.fields == progress.table { progress } else { none }
}

fn Update.fetched(self, device: Device) -> Size { @progress_of(device)?.total else 0 }
