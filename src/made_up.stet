// Makes up a tape of ice-core scans, and a climatologist's requests for some of them.
import random
import ./tape { File }

const sites: List<Text> = ["vostok", "dome-c", "dome-fuji", "gisp2", "ngrip", "neem", "wais", "law"]
const sections_per_core = 400
const smallest_scan = 20
const largest_scan = 180

// Fills the tape from end to end. Each core's sections are written together, from the top down.
pub fn catalogue(seed: Int) -> List<File> {
  var rng = random.new(seed), files = List<File>(), address = 0
  loop {
    blocks = rng.between(smallest_scan, largest_scan)
    if address + blocks > tape.capacity { return files }
    files.push(File { name: scan_name(files.size), address, blocks })
    address += blocks
  }
}

// Picks that many different files, in no particular order.
pub fn requests(files: [File], count: Size, seed: Int) -> List<File> {
  require count <= files.size

  var rng = random.new(seed), picked = copy files
  rng.shuffle(edit picked)
  picked.truncate(count)
  picked
}

fn scan_name(number: Size) -> Text {
  core = number / sections_per_core
  section = number % sections_per_core
  "{sites[core % sites.size]}/core-{(core / sites.size + 1).zero_pad(2)}/section-{(section + 1).zero_pad(3)}.tif"
}
