// The simulated drive. It moves the tape and the head one motion at a time, and a clock runs as it
// does. Only its claims mention the planner's prices, so that each is a check on the other.
import ./cost
import ./limits
import ./tape { File, Offset, Spot, Wrap }

type Drive { head: Spot = tape.load_point, is_moving_outward: Bool = true, clock_ms: Int = 0 }

// Reads the files in order and rewinds. Returns how many milliseconds that took.
pub fn replay(order: [File]) -> Int {
  proved require order.size <= limits.most_files
  claim never panics
  claim terminates
  claim result == cost.recall_ms(order)

  var drive = Drive {}
  for at, file in order {
    invariant drive.is_ready() and drive.head == cost.head_after(order[..at])
    invariant drive.clock_ms == cost.elapsed_ms(order[..at])

    drive.locate(file.start())
    drive.read_file(file)
  }

  drive.locate(tape.load_point)
  drive.clock_ms
}

// No recall gets this far, and the clock has room for much more.
const latest_ms = 2 * limits.most_files * cost.longest_read_ms

// The tape is moving the way that the wrap under the head is read.
spec fn Drive.is_ready(self) -> Bool { @is_moving_outward == tape.runs_outward(@head.wrap) }

fn Drive.locate(edit self, target: Spot) {
  proved require @is_ready() and 0 <= @clock_ms <= latest_ms
  claim never panics
  claim @head == target and @is_ready()
  claim @clock_ms == old @clock_ms + cost.hop_ms(old @head, target)

  @select_wrap(target.wrap)
  @wind_to(target.offset)
  @face(tape.runs_outward(target.wrap))
}

// A read that reaches the end of its wrap turns around, and carries on along the next.
fn Drive.read_file(edit self, file: File) {
  proved require @head == file.start() and @is_ready() and 0 <= @clock_ms <= latest_ms
  claim never panics
  claim terminates
  claim @head == file.end() and @is_ready()
  claim @clock_ms == old @clock_ms + cost.read_ms(file)

  var left: Int = file.blocks
  while left > @blocks_ahead() {
    // The address under the head, and the blocks left to read, come to the end of the file.
    invariant (@head.wrap + 1) * tape.blocks_per_wrap - @blocks_ahead() + left
      == file.address + file.blocks
    invariant @clock_ms
      == old @clock_ms
        + (file.blocks - left) * tape.read_ms_per_block
        + cost.wrap_ends_ms(file.start().wrap, @head.wrap)
    invariant 1 <= left <= file.blocks and @is_ready()
    decreases tape.wrap_count - @head.wrap

    left -= @blocks_ahead()
    @stream(@blocks_ahead())
    @select_wrap(@head.wrap + 1)
    @face(not @is_moving_outward)
  }

  @stream(left)
}

fn Drive.blocks_ahead(self) -> Offset {
  if @is_moving_outward { tape.blocks_per_wrap - @head.offset } else { @head.offset }
}

fn Drive.stream(edit self, blocks: Offset) {
  @head.offset += if @is_moving_outward { blocks } else { -blocks }
  @clock_ms += blocks * tape.read_ms_per_block
}

fn Drive.wind_to(edit self, offset: Offset) {
  if offset == @head.offset { return }
  @face(offset > @head.offset)
  @clock_ms += (offset - @head.offset).abs() * tape.wind_ms_per_block
  @head.offset = offset
}

fn Drive.face(edit self, outward: Bool) {
  if outward != @is_moving_outward { @clock_ms += tape.reversal_ms }
  @is_moving_outward = outward
}

fn Drive.select_wrap(edit self, wrap: Wrap) {
  claim @head.wrap == wrap

  if wrap != @head.wrap { @clock_ms += tape.wrap_change_ms }
  if tape.band_of(wrap) != tape.band_of(@head.wrap) { @clock_ms += tape.band_change_ms }
  @head.wrap = wrap
}
