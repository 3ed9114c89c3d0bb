// Finds the files in all of a list's folders with one pass over the catalogue.
import ./limits
import ./tape { File }

// For each folder, the positions of its files in the catalogue, from first to last.
pub type Index = Map<List<u8>, List<Int>>

pub fn index(folders: [Str], by_name: Map<Text, File>) -> Index {
  proved require folders.size <= limits.most_files
  proved require every folder in folders { folder.ends_with("/") }
  claim terminates
  claim every folder in folders { result.get(folder) == positions_in(folder, by_name.keys()) }

  var found = Index()
  if folders.is_empty() { return found }
  for at, folder in folders {
    invariant found.size <= at and every earlier in folders[..at] { found.get(earlier) == [] }

    found[copy folder.bytes] = []
  }

  for position in 0..by_name.size {
    invariant every folder in folders {
      found.get(folder) == positions_in(folder, by_name.keys()[..position])
    }

    add_file(edit found, by_name.key_at(position), position)
  }

  found
}

// Each slash in the name ends a folder that the file is in.
fn add_file(edit found: Index, name: [u8], position: Int) {
  claim every folder, earlier in old found {
    found.get(folder) == earlier + if is_in(folder, name) { [position] } else { [] }
  }

  for at, byte in name {
    invariant every folder, earlier in old found {
      found.get(folder) == earlier + if is_in(folder, name[..at]) { [position] } else { [] }
    }

    if byte == '/' and edit found.get(name[..=at]) is some(positions) { positions.push(position) }
  }
}

spec fn is_in(folder: [u8], name: [u8]) -> Bool {
  folder.last() == '/' and name.starts_with(folder)
}

pub spec fn positions_in(folder: [u8], names: [Text]) -> [Int] {
  last = names.last() else return []
  earlier = positions_in(folder, names[..names.size - 1])
  if last.bytes.starts_with(folder) { earlier + [names.size - 1] } else { earlier }
}
