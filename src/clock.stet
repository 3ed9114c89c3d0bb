// Writes a length of time as a clock would show it.

// Returns hours, minutes and seconds. It isn't rounded, so equal times look equal and no others do.
pub fn text(ms: Int) -> Text {
  require ms >= 0
  claim shows(result, ms)
  claim result.size <= 32 and every c in result.bytes { '0' <= c <= '9' or c == ':' or c == '.' }

  seconds = ms / 1000
  "{seconds / 3600}:{(seconds / 60 % 60).zero_pad(2)}:{(seconds % 60).zero_pad(2)}.{(ms % 1000).zero_pad(3)}"
}

// The text has the form H:MM:SS.mmm, and comes to this many milliseconds.
pub spec fn shows(time: [u8], ms: Int) -> Bool {
  if time.size < 11 { return false }
  tail = time[time.size - 10..]
  tail[0] == ':'
    and tail[3] == ':'
    and tail[6] == '.'
    and parsed_int(time[..time.size - 10]) is some(hours)
    and hours >= 0
    and parsed_int(tail[1..3]) is some(minutes)
    and 0 <= minutes < 60
    and parsed_int(tail[4..6]) is some(seconds)
    and 0 <= seconds < 60
    and parsed_int(tail[7..]) is some(rest)
    and 0 <= rest < 1000
    and ms == 3_600_000 * hours + 60_000 * minutes + 1000 * seconds + rest
}

expect text(0) == "0:00:00.000"
expect text(3_599_999) == "0:59:59.999"
expect text(90_061_001) == "25:01:01.001"
