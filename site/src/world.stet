// The state of the game and of the land, which the rest of the page reads.
import worker
import widgets/dialog
import widgets/toasts
import ./rules/census { Census }
import ./drawing
import ./engine { Audit, Engine, Fortune, Gift, Outcome }
import ./following
import ./rules/gifts { GiftSize }
import ./rules/grid { Area, Cell }
import ./history { History }
import ./rules/land { Land }
import ./rules/lessons { Lesson }
import ./pace { Metronome, Pace }
import ./rules/purses { starting_shells }
import ./shelf { saved_lands }
import ./wording

const ms_between_censuses = 250.0

live shelf = saved_lands(on.outside_change: adopt_other_tabs_land())

pub var lesson = @shelf.last_lesson
pub var land = @shelf.land_of(@lesson)
pub live is_land_changed = @shelf.has(@lesson)

// This goes up at each change to the land, so that whatever is made from it can be made again.
pub var revision = 0
pub var latest = opening()
pub var census = Census { round: 0, standings: [] }
pub var audit = Audit.opening([])
pub var history = History()
pub var pace = Pace.steady
pub var is_paused = false
pub var has_failed = false

// The rounds that have been asked for one at a time, and haven't been played yet.
var steps_due = 0
var games_started = 0

// A gift that the engine has yet to make, and the single rounds that were asked for before it.
data Order { steps_before: Size, gift: Gift }

var gifts_due = List<Order>()

// These wait for the next audit, so that the fortune chart isn't drawn again on every frame.
var uncharted = List<Fortune>()

// The part of the land whose bets are wanted, if the camera is close enough to show them.
var watched: Area? = none

fn opening() -> Outcome {
  Outcome { round: 0, shells: List.filled(grid.population, starting_shells), bets: [] }
}

pub fn watch(area: Area?) { @watched = area }

pub fn set_pace(chosen: Pace) { (@pace, @is_paused) = (chosen, false) }

pub fn toggle_pause() { @is_paused = not @is_paused }

pub fn step() {
  @is_paused = true
  @steps_due += 1
}

pub fn give(receiver: Cell, size: GiftSize) {
  gift = Gift { receiver, size, homes: @land.homes, draw: u32(Random.below(1 << 32)) }
  @gifts_due.push(Order { steps_before: replace(edit @steps_due, 0), gift })
}

// Everyone gets their first hundred shells again, and the land stays as it is.
pub fn start_over() {
  @games_started += 1
  (@latest, @history, @uncharted) = (opening(), History(), [])
  (@steps_due, @gifts_due) = (0, [])
  following.start_over()
  @audit = Audit.opening(following.party.cells())
  file(Census.of(@latest.shells, @land.homes, 0))
}

pub fn open(chosen: Lesson) {
  drawing.finish()
  @lesson = chosen
  @shelf.note_opened(chosen)
  replace_land(@shelf.land_of(chosen))
  start_over()
}

// This can't be undone, so it asks first.
pub action reset_land() {
  skip if running

  detail = "All that's been drawn or chosen in this lesson will be lost."
  is_sure =
    await dialog.confirm("Reset the land?", detail: detail, accept: "Reset", is_destructive: true)
  if not is_sure { return }
  @shelf.forget(@lesson)
  replace_land(@lesson.land())
  start_over()
}

// Otherwise this tab's next save would erase what the other has drawn.
fn adopt_other_tabs_land() {
  theirs = @shelf.land_of(@lesson)
  if theirs != @land { replace_land(theirs) }
}

fn replace_land(take other: Land) {
  drawing.forget_strokes()
  @land = other
  @revision += 1
}

pub fn change(make_change: fn(edit Land)) {
  preview(make_change)
  save()
}

// Changes the land without saving it, for a stroke that will be saved when it ends.
pub fn preview(make_change: fn(edit Land)) {
  make_change(edit @land)
  @revision += 1
}

pub fn save() { @shelf.keep(@lesson, @land) }

// The rounds are played in a worker, so that the picture stays smooth at any pace. One worker plays
// every game, since starting another would need the network.
task play {
  start_over()
  var engine = await worker.keep(() => Engine(0, Land())) else {
    @has_failed = true
    return
  }

  loop { await play_game(edit engine) }
}

// Plays a new game, until the next is asked for. What the engine says after that is out of date.
fn play_game(edit engine: worker.Kept<Engine>) {
  (game, seed, first_land) = (@games_started, Random.below(1 << 48), @land)
  var sent = @revision
  await engine.run((edit it) => { it = Engine(seed, first_land) })

  var metronome = Metronome(), last_frame = await Window.next_frame(), next_census = 0.0
  loop {
    now = await Window.next_frame()
    if @games_started != game { return }
    seconds = if @is_paused { 0.0 } else { (now - last_frame) / 1000.0 }
    rounds = metronome.tick(@pace, seconds) + replace(edit @steps_due, 0)
    orders = replace(edit @gifts_due, [])
    last_frame = now

    // Nothing waits between counting the rounds and reading the land, so a round that's asked for
    // after a change is always played on the changed land.
    if replace(edit sent, @revision) != @revision {
      changed = @land
      await engine.run((edit it) => it.set_land(changed))
    }

    for order in orders {
      await advance(edit engine, game, order.steps_before)
      await make_gift(edit engine, game, order.gift)
    }

    await advance(edit engine, game, rounds)

    // Someone who has just been picked doesn't wait for a census to get their card.
    if now >= next_census
        or following.party.cells().any(cell => @audit.statement_of(cell) is none) {
      await take_audit(edit engine, game)
    }

    if now >= next_census {
      await take_census(edit engine, game)
      next_census = now + ms_between_censuses
    }
  }
}

fn advance(edit engine: worker.Kept<Engine>, game: Int, rounds: Size) {
  if rounds == 0 { return }
  (area, followed) = (@watched, following.party.cells())
  outcome = await engine.run((edit it) => it.play(rounds, area, followed))
  if @games_started != game { return }
  for jubilee in outcome.jubilees { @history.add(jubilee) }
  @uncharted.extend(outcome.fortunes)
  @latest = outcome
}

// Everything is counted again before another round is played, so that the charts have this one as
// the gift left it.
fn make_gift(edit engine: worker.Kept<Engine>, game: Int, gift: Gift) {
  answer = await engine.run((edit it) => it.give(gift))
  if @games_started != game { return }
  @latest.shells = answer else return toasts.show(wording.refusal_of(gift), kind: :warning)
  await take_audit(edit engine, game)
  await take_census(edit engine, game)
}

fn take_audit(edit engine: worker.Kept<Engine>, game: Int) {
  followed = following.party.cells()
  audited = await engine.run((edit it) => it.audit(followed))
  if @games_started != game { return }
  following.note(replace(edit @uncharted, []) + audited.fortunes())
  @audit = audited
}

fn take_census(edit engine: worker.Kept<Engine>, game: Int) {
  counted = await engine.run((edit it) => it.take_census())
  if @games_started == game { file(counted) }
}

fn file(take latest: Census) {
  @history.add(latest)
  @census = latest
}
