// Runs the game. It keeps what the class has asked for, has the engine do that in a worker, and
// hands the answers to world.stet.
import worker
import widgets/toasts
import ./engine { Engine, Gift }
import ./following
import ./rules/gifts { GiftSize }
import ./rules/grid { Area, Cell }
import ./rules/land { Land }
import ./rules/lessons { Lesson }
import ./pace { Metronome, Pace }
import ./wording
import ./world

const ms_between_censuses = 250.0

pub var pace = Pace.steady
pub var is_paused = false
pub var has_failed = false

type Request = rounds(Size) | gift(Gift)

// What the engine has yet to do, in the order that it was asked for.
var requests = List<Request>()
var games_started = 0

// The part of the land whose bets are wanted, if the camera is close enough to show them.
var watched: Area? = none

pub fn watch(area: Area?) { @watched = area }

pub fn set_pace(chosen: Pace) { (@pace, @is_paused) = (chosen, false) }

pub fn toggle_pause() { @is_paused = not @is_paused }

pub fn step() {
  @is_paused = true
  request_rounds(1)
}

// Rounds that follow one another are played in one call of the engine.
fn request_rounds(count: Size) {
  if @requests.last() is some(:rounds(waiting)) {
    @requests[@requests.size - 1] = :rounds(waiting + count)
  } else if count > 0 {
    @requests.push(:rounds(count))
  }
}

pub fn give(receiver: Cell, size: GiftSize) {
  gift = Gift { receiver, size, homes: world.land.homes, draw: u32(Random.below(1 << 32)) }
  @requests.push(:gift(gift))
}

// Everyone gets their first hundred shells again, and the land stays as it is.
pub fn start_over() {
  @games_started += 1
  @requests = []
  world.show_opening()
}

pub fn open_lesson(chosen: Lesson) {
  world.load_land(chosen)
  start_over()
}

pub fn reset_lesson() {
  world.reset_land()
  start_over()
}

// The rounds are played in a worker, so that the picture stays smooth at any pace. One worker plays
// every game, since starting another would need the network.
task play {
  start_over()
  var engine = await worker.keep(() => Engine(0, Land())) else {
    @has_failed = true
    return
  }

  loop {
    await play_game(edit engine) catch GameOver(_) {}
  }
}

// The class has started another game, so whatever was waited for is out of date.
data GameOver {}

// A game only ever waits by way of this, so no step goes on after its game is over.
fn while_game_lasts<T: Owned>(wait: fn() -> T) -> T {
  game = @games_started
  answer = await wait()
  if @games_started != game { fail GameOver {} }
  answer
}

fn ask<T: Owned>(
  edit engine: worker.Kept<Engine>,
  question: pure fn(edit Engine) -> T uses nothing,
) -> T {
  await while_game_lasts(() => await engine.run(question))
}

fn next_frame() -> F64 { await while_game_lasts(() => await Window.next_frame()) }

// Plays a new game, until the next is asked for.
fn play_game(edit engine: worker.Kept<Engine>) {
  // No step, even one that's added later, can take an answer that's about the last game.
  claim never uses worker.Kept.run except [ask]

  (seed, first_land) = (Random.below(1 << 48), world.land)
  var sent = world.revision
  await ask(edit engine, (edit it) => { it = Engine(seed, first_land) })

  var metronome = Metronome(), last_frame = await next_frame(), next_census = 0.0
  loop {
    now = await next_frame()
    seconds = if @is_paused { 0.0 } else { (now - last_frame) / 1000.0 }
    request_rounds(metronome.tick(@pace, seconds))
    due = replace(edit @requests, [])
    last_frame = now

    // Nothing waits between taking the requests and reading the land, so a round that's asked for
    // after a change is always played on the changed land.
    if replace(edit sent, world.revision) != world.revision {
      changed = world.land
      await ask(edit engine, (edit it) => it.set_land(changed))
    }

    for request in due {
      match request {
        :rounds(count) => await play_rounds(edit engine, count)
        :gift(gift) => await make_gift(edit engine, gift)
      }
    }

    // Someone who has just been picked doesn't wait for a census to get their card.
    if now >= next_census
        or following.party.cells().any(cell => world.audit.statement_of(cell) is none) {
      await take_audit(edit engine)
    }

    if now >= next_census {
      await take_census(edit engine)
      next_census = now + ms_between_censuses
    }
  }
}

fn play_rounds(edit engine: worker.Kept<Engine>, count: Size) {
  (area, followed) = (@watched, following.party.cells())
  world.record_outcome(await ask(edit engine, (edit it) => it.play(count, area, followed)))
}

// Everything is counted again before another round is played, so that the charts have this one as
// the gift left it.
fn make_gift(edit engine: worker.Kept<Engine>, gift: Gift) {
  shells = await ask(edit engine, (edit it) => it.give(gift))
    else return toasts.show(wording.refusal_of(gift), kind: :warning)
  world.record_shells(shells)
  await take_audit(edit engine)
  await take_census(edit engine)
}

fn take_audit(edit engine: worker.Kept<Engine>) {
  followed = following.party.cells()
  world.record_audit(await ask(edit engine, (edit it) => it.audit(followed)))
}

fn take_census(edit engine: worker.Kept<Engine>) {
  world.record_census(await ask(edit engine, (edit it) => it.take_census()))
}
