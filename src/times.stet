// The finishers' times. They're checked and shown, and play no part in scoring.
import ./bad_line { BadLine }
import ./scoring { Position }

pub type Times {
  written: List<Text?> = [],  // Each finisher's, as far as the last who has one.
  latest: Duration = 0s,
}

pub fn Times.new() -> Times { Times {} }
pub fn Times.is_empty(self) -> Bool { @written.is_empty() }

// Returns a finisher's time as it was written.
pub fn Times.get(self, position: Position) -> Str? {
  if @written.get(position) is some(some(time)) { time[..] } else { none }
}

// Records the time of a finisher who's behind all those so far.
pub fn Times.add(edit self, position: Size, written: Str, line: Int) {
  require position >= @written.size

  time = parse(written)
    else fail BadLine { line, reason: "time {written} isn't like 17:02.3 or 1:02:03" }
  if @written.last() is some(some(above)) and time < @latest {
    fail BadLine { line, reason: "time {written} is less than {above}, which is above it" }
  }

  @latest = time
  @written.grow_to(position, none)
  @written.push("{written}")
}

// Reads M:SS or H:MM:SS, with one or two digits first and up to three decimals.
fn parse(text: Str) -> Duration? {
  (clock, decimals) = text.cut('.')
  fields = clock.split(':').list()
  if fields.size is not 2..=3 or fields[0].size > 2 { return none }

  var seconds = Int(try fields[0].parse_digits(10))
  for field in fields[1..] {
    number = Int(try field.parse_digits(10))
    if field.size != 2 or number >= 60 { return none }
    seconds = 60 * seconds + number
  }

  fraction = decimals else "0"
  if fraction.size > 3 { return none }
  Duration.from_ms(1000 * seconds + Int(try fraction.parse_digits(10)) * 10.pow(3 - fraction.size))
}
