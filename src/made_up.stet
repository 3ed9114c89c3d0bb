// Makes up tapes of ice-core scans, and a climatologist's requests for some of them.
import random
import ./tape { File, Label }

const sites: List<Text> = ["vostok", "dome-c", "dome-fuji", "gisp2", "ngrip", "neem", "wais", "law"]
const sections_per_core = 400
const smallest_scan = 20
const largest_scan = 180

pub type CartridgeCount = Int where 1 <= it <= 64

// Fills that many labelled cartridges, or else one tape with no label.
pub fn catalogue(seed: Int, cartridges: CartridgeCount? = none) -> List<File> {
  var rng = random.new(seed), files = List<File>()
  if cartridges is some(count) {
    for number in 1..=count { fill("ICE{number.zero_pad(3)}", edit files, edit rng) }
  } else {
    fill("", edit files, edit rng)
  }

  files
}

// Fills a tape from end to end. Each core's sections are written together, from the top down, and
// carry on from where the last tape left off.
fn fill(cartridge: Label, edit files: List<File>, edit rng: random.Rng) {
  var address = 0
  loop {
    blocks = rng.between(smallest_scan, largest_scan)
    if address + blocks > tape.capacity { return }
    files.push(File { name: scan_name(files.size), address, blocks, cartridge })
    address += blocks
  }
}

// Picks that many different files, in no particular order.
pub fn requests(files: [File], count: Size, seed: Int) -> List<File> {
  require count <= files.size

  var rng = random.new(seed), picked = copy files
  rng.shuffle(edit picked)
  picked.truncate(count)
  picked
}

fn scan_name(number: Size) -> Text {
  core = number / sections_per_core
  section = number % sections_per_core
  "{sites[core % sites.size]}/core-{(core / sites.size + 1).zero_pad(2)}/section-{(section + 1).zero_pad(3)}.tif"
}
