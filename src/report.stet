// Words the results for the person who asked.

// Returns hours, minutes and seconds. It isn't rounded, so equal times look equal and no others do.
pub fn clock_time(ms: Int) -> Text {
  require ms >= 0

  seconds = ms / 1000
  "{seconds / 3600}:{(seconds / 60 % 60).zero_pad(2)}:{(seconds % 60).zero_pad(2)}.{(ms % 1000).zero_pad(3)}"
}

expect clock_time(0) == "0:00:00.000"
expect clock_time(3_599_999) == "0:59:59.999"
expect clock_time(90_061_001) == "25:01:01.001"
