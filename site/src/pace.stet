// How quickly the rounds follow one another.

pub table Pace | label: Str | rounds_a_second: F64 {
  slow         | "Slow"     | 1.0
  steady       | "Steady"   | 20.0
  fast         | "Fast"     | 240.0
}

// A slow computer plays fewer rounds than the pace asks for, and doesn't try to catch up.
const most_rounds_at_once = 12

// `due` is the part of a round that has fallen due and hasn't been played.
pub type Metronome { due: F64 = 0.0 }

pub fn Metronome.new() -> Metronome { Metronome {} }

// The number of rounds to play, now that this much more time has passed.
pub fn Metronome.tick(edit self, pace: Pace, seconds: F64) -> Size {
  @due += pace.rounds_a_second * seconds
  whole = @due.floor()
  @due -= whole
  whole.to_int_clamped(0, most_rounds_at_once)
}

test "a pace is kept however the time is cut into frames" {
  frames = each(32, 64, 128)
  for pace in Pace.all {
    var metronome = Metronome(), rounds = 0
    for _ in 0..frames { rounds += metronome.tick(pace, 1.0 / F64(frames)) }
    expect F64(rounds) == pace.rounds_a_second
  }
}

test "a long gap isn't made up" {
  var metronome = Metronome()
  expect metronome.tick(:fast, 600.0) == 12
  expect metronome.tick(:slow, 0.1) == 0
}
