// The state of the game and of the land, which the rest of the page reads.
import worker
import ./census { Census }
import ./districts { District }
import ./engine { Engine }
import ./lessons { Lesson }
import ./pace { Metronome, Pace }
import ./purses { Purses }

const ms_between_censuses = 250.0

// That's two minutes' worth.
const most_censuses = 480

pub var land = Lesson.five_customs.land()
pub var shells = Purses().shells
pub var census = Census { round: 0, standings: [] }
pub var history = List<Record>()
pub var pace = Pace.steady
pub var has_failed = false

// What's remembered of an earlier census: the Gini index of each district that anyone lived in.
pub data Record { round: Size, ginis: List<F64?> }

// The rounds are played in a worker, so that the picture stays smooth at any pace.
task play {
  file(Census.of(@shells, @land.homes, 0))
  (seed, first_land) = (Random.below(1 << 48), @land)
  var engine = await worker.keep(() => Engine(seed, first_land)) else {
    @has_failed = true
    return
  }

  var metronome = Metronome(), last_frame = await Window.next_frame(), next_census = 0.0
  loop {
    now = await Window.next_frame()
    rounds = metronome.tick(@pace, (now - last_frame) / 1000.0)
    last_frame = now
    if rounds > 0 { @shells = await engine.run((edit it) => it.play(rounds)) }
    if now >= next_census {
      file(await engine.run((edit it) => it.take_census()))
      next_census = now + ms_between_censuses
    }
  }
}

fn file(take latest: Census) {
  ginis = District.all.map(
    district => latest.standings.first_where(found => found.district == district)?.gini
  )
  @history.retain(record => record.round < latest.round)
  @history.push(Record { round: latest.round, ginis })
  if @history.size > most_censuses { _ = @history.remove(0) }
  @census = latest
}
