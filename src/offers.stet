// Decides what a device should download.
import /share/checksums { Checksum }
import /share/protocol { Offer, Refusal }
import ./state { database }

pub fn offer_for(image: Checksum) -> Offer {
  latest = database.state().latest?.image else fail Refusal.empty
  if image == latest.checksum { :current } else { :download(latest, latest.checksum) }
}
