// Helpers that several modules' tests share.
import ./tape { File }

pub fn file_at(address: tape.Address, blocks: tape.BlockCount) -> File {
  File { name: "{address}+{blocks}", address, blocks }
}

// Generated files that crowd around the ends of wraps and the edge of a band, so that they often
// touch, overlap, tie and run over from one wrap to the next.
pub data Crowded { wrap: Int, block: Int, blocks: Int }
  where 50 <= wrap <= 53 and -4 <= block <= 4 and 1 <= blocks <= 6

pub fn Crowded.file(self) -> File { file_at(@wrap * 50_000 + @block, @blocks) }
