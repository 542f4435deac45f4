// Firmware that packs well, for the tests of the server and of all the programs.
import random
import /share/maps
import /share/samples { Sample }

// Functions 1 to 4,000, after `added` more. Each has 60 bytes from 0 to 3, and then a jump to
// function 200.
fn jumping_functions(added: Size) -> Sample {
  var image = List<u8>(), map = "base 0x1000\n"
  for position in 0..added + 4_000 {
    number = if position < added { 4_001 + position } else { position - added + 1 }
    var rng = random.new(number)
    map.add("function f{number} {image.size} 64\nrel32 {image.size + 60}\n")
    for _ in 0..60 { image.push(u8(rng.below(4))) }
    image.put_le32(u32.wrap(64 * (added + 199) - (image.size + 4)))
  }

  Sample { image, map }
}

pub fn a() -> Sample { jumping_functions(0) }

pub fn b() -> Sample { jumping_functions(500) }

pub fn table_of(sample: Sample) -> List<u8> {
  maps.parse(sample.image, sample.map).image.field_table()
}
