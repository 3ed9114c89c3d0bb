// Helpers that several modules' tests share.
import ./tape { File }

pub fn file_at(address: tape.Address, blocks: tape.BlockCount) -> File {
  File { name: "{address}+{blocks}", address, blocks }
}
