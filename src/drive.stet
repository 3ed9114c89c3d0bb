// The simulated drive. It knows nothing of plans or prices: it moves the tape and the head one
// motion at a time, and a clock runs as it does.
import ./tape { File, Offset, Spot, Wrap }

type Drive { head: Spot = tape.load_point, is_moving_outward: Bool = true, clock_ms: Int = 0 }

// Reads the files in order and rewinds. Returns how many milliseconds that took.
pub fn replay(order: [File]) -> Int {
  var drive = Drive {}
  for file in order {
    drive.locate(file.start())
    drive.read_blocks(file.blocks)
  }

  drive.locate(tape.load_point)
  drive.clock_ms
}

// Brings the head to the target, with the tape moving the way that the target's wrap is read.
fn Drive.locate(edit self, target: Spot) {
  @select_wrap(target.wrap)
  @wind_to(target.offset)
  @face(tape.runs_outward(target.wrap))
}

// A read that reaches the end of its wrap turns around, and carries on along the next.
fn Drive.read_blocks(edit self, blocks: tape.BlockCount) {
  var left: Int = blocks
  while left > @blocks_ahead() {
    left -= @blocks_ahead()
    @stream(@blocks_ahead())
    @select_wrap(@head.wrap + 1)
    @face(not @is_moving_outward)
  }

  @stream(left)
}

fn Drive.blocks_ahead(self) -> Offset {
  if @is_moving_outward { tape.blocks_per_wrap - @head.offset } else { @head.offset }
}

fn Drive.stream(edit self, blocks: Offset) {
  @head.offset += if @is_moving_outward { blocks } else { -blocks }
  @clock_ms += blocks * tape.read_ms_per_block
}

fn Drive.wind_to(edit self, offset: Offset) {
  if offset == @head.offset { return }
  @face(offset > @head.offset)
  @clock_ms += (offset - @head.offset).abs() * tape.wind_ms_per_block
  @head.offset = offset
}

fn Drive.face(edit self, outward: Bool) {
  if outward != @is_moving_outward { @clock_ms += tape.reversal_ms }
  @is_moving_outward = outward
}

fn Drive.select_wrap(edit self, wrap: Wrap) {
  if wrap != @head.wrap { @clock_ms += tape.wrap_change_ms }
  if tape.band_of(wrap) != tape.band_of(@head.wrap) { @clock_ms += tape.band_change_ms }
  @head.wrap = wrap
}
