// Helpers that several modules' tests share.
import random
import ./tape { File }

pub fn file_at(address: tape.Address, blocks: tape.BlockCount) -> File {
  File { name: "{address}+{blocks}", address, blocks }
}

// Generated files that crowd around the ends of wraps and the edge of a band, so that they often
// touch, overlap, tie and run over from one wrap to the next.
pub data Crowded { wrap: NearBandEdge, block: NearWrapEnd, blocks: FewBlocks }

pub type NearBandEdge = Int where 50 <= it <= 53
pub type NearWrapEnd = Int where -4 <= it <= 4
pub type FewBlocks = Int where 1 <= it <= 6

pub fn Crowded.file(self) -> File { file_at(@wrap * 50_000 + @block, @blocks) }

pub fn file_on(cartridge: tape.Label, address: tape.Address, blocks: tape.BlockCount) -> File {
  File { name: "{cartridge}/{address}+{blocks}", address, blocks, cartridge }
}

// Generated files on a few cartridges, with few places and sizes, so that they often repeat and
// their visits often tie. The labels sort one way in ASCII, and another by number or without case.
pub data Shelved { shelf: Shelf, place: Place, is_large: Bool }

pub type Shelf = Int where 0 <= it < 5
pub type Place = Int where 0 <= it < 4

const labels: List<tape.Label> = ["B9", "a1", "B10", "A1", "7"]

pub fn Shelved.file(self) -> File {
  file_on(labels[@shelf], @place * 30_000, if @is_large { 200_000 } else { 100 })
}

pub type FewDrives = Int where 1 <= it <= 4

// Files of 100 blocks, anywhere on the tape.
pub fn scattered(count: Size, seed: Int) -> List<File> {
  var rng = random.new(seed)
  List.filled_by(count, _ => file_at(rng.below(tape.capacity - 100), 100))
}

// The plain version of `plan.first_mentions`.
pub fn once_each(files: [File]) -> List<File> {
  var firsts = List<File>()
  for file in files { firsts.push_unique(file) }
  firsts
}

// Panics unless each turn is given to exactly one file.
pub fn in_turn(files: [File], turn_of: [Int]) -> List<File> {
  List.filled_by(
    files.size,
    turn => files[turn_of.find(turn) else panic("nothing has turn {turn}")],
  )
}
