// The state of the game and of the land, which the rest of the page reads.
import worker
import ./engine { Engine, Snapshot }
import ./lessons { Lesson }
import ./pace { Metronome, Pace }
import ./purses { Purses }

pub var land = Lesson.five_customs.land()
pub var latest = Snapshot { rounds: 0, shells: Purses().shells }
pub var pace = Pace.steady
pub var has_failed = false

// The rounds are played in a worker, so that the picture stays smooth at any pace.
task play {
  (seed, first_land) = (Random.below(1 << 48), @land)
  var engine = await worker.keep(() => Engine(seed, first_land)) else {
    @has_failed = true
    return
  }

  var metronome = Metronome(), last_frame = await Window.next_frame()
  loop {
    now = await Window.next_frame()
    rounds = metronome.tick(@pace, (now - last_frame) / 1000.0)
    last_frame = now
    if rounds > 0 { @latest = await engine.run((edit it) => it.play(rounds)) }
  }
}
