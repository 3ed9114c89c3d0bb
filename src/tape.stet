// The cartridge's geometry and the drive's timings, which are made up but close to LTO's.
//
// Addresses count blocks. They run out to the far end of the tape along wrap 0, back along wrap 1,
// out again along wrap 2, and so on.

pub const blocks_per_wrap = 50_000  // A block holds 1 MB.
pub const wraps_per_band = 52
pub const wrap_count = 4 * wraps_per_band
pub const capacity = wrap_count * blocks_per_wrap

pub const wind_ms_per_block = 2
pub const read_ms_per_block = 3
pub const reversal_ms = 2500
pub const wrap_change_ms = 500
pub const band_change_ms = 2000  // This is on top of the wrap change.

pub type Address = Int where 0 <= it < capacity
pub type BlockCount = Int where 1 <= it <= capacity
pub type Wrap = Int where 0 <= it < wrap_count

// A distance along the tape from the load point, in blocks.
pub type Offset = Int where 0 <= it <= blocks_per_wrap

// A place where the head can be. It's on the edge between two blocks.
pub data Spot { wrap: Wrap, offset: Offset }

// Where every recall begins and ends.
pub const load_point = Spot { wrap: 0, offset: 0 }

// A cartridge's label. It's empty for a lone tape, which is already mounted.
pub type Label = Text
  where it.size <= 16 and it.bytes.all(byte => byte.is_letter() or byte.is_digit())

pub data File { name: Text, address: Address, blocks: BlockCount, cartridge: Label = "" }
  where address + blocks <= capacity

pub fn runs_outward(wrap: Wrap) -> Bool { wrap % 2 == 0 }

pub fn band_of(wrap: Wrap) -> Int {
  claim 0 <= result < 4 and 52 * result <= wrap < 52 * (result + 1)

  wrap / wraps_per_band
}

// Where the head has to be to begin reading the file.
pub fn File.start(self) -> Spot {
  claim is_before_block(result, @address)

  spot_after(@address / blocks_per_wrap, @address % blocks_per_wrap)
}

// Where reading the file leaves the head. If the file fills its last wrap, the head is still on it.
pub fn File.end(self) -> Spot {
  claim is_after_block(result, @address + @blocks - 1)

  last = @address + @blocks - 1
  spot_after(last / blocks_per_wrap, last % blocks_per_wrap + 1)
}

fn spot_after(wrap: Wrap, blocks_passed: Offset) -> Spot {
  Spot {
    wrap,
    offset: if runs_outward(wrap) { blocks_passed } else { blocks_per_wrap - blocks_passed },
  }
}

// The layout as README.md gives it. The prediction and the drive both rely on `start` and `end`, so
// these go the other way, from a place to its address, and share no code or constant with them.
spec fn blocks_along_wrap(spot: Spot) -> Int {
  if spot.wrap % 2 == 0 { spot.offset } else { 50_000 - spot.offset }
}

spec fn is_before_block(spot: Spot, address: Int) -> Bool {
  blocks_along_wrap(spot) < 50_000 and address == 50_000 * spot.wrap + blocks_along_wrap(spot)
}

spec fn is_after_block(spot: Spot, address: Int) -> Bool {
  blocks_along_wrap(spot) > 0 and address == 50_000 * spot.wrap + blocks_along_wrap(spot) - 1
}

claim capacity == 208 * 50_000

// The blocks make one unbroken track from the load point, which turns only at the ends of the tape.
pub proof fn the_track_is_unbroken(file: File, next: File) {
  claim if file.address == 0 { file.start() == load_point }
  claim if next.address == file.address + file.blocks {
    next.start() == file.end()
      or (next.start().offset == file.end().offset
        and next.start().wrap == file.end().wrap + 1
        and file.end().offset == if file.end().wrap % 2 == 0 { 50_000 } else { 0 })
  }
}

test "distant addresses can lie side by side" {
  expect File { name: "a", address: 10, blocks: 5 }.end() == Spot { wrap: 0, offset: 15 }
  expect File { name: "b", address: 99_985, blocks: 5 }.start() == Spot { wrap: 1, offset: 15 }
}

test "a file that fills the tape ends beside the load point" {
  expect File { name: "a", address: 0, blocks: capacity }.end() == Spot { wrap: 207, offset: 0 }
}
