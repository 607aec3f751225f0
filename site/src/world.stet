// What the page shows: the lesson's land, and the latest figures of the game that's played on it.
// playing.stet brings the figures.
import ./rules/census { Census }
import ./drawing
import ./engine { Audit, Fortune, Outcome }
import ./following
import ./rules/grid
import ./history { History }
import ./rules/land { Land }
import ./rules/lessons { Lesson }
import ./rules/shells { Shells, starting_shells }
import ./shelf { saved_lands }

live shelf = saved_lands(on.outside_change: adopt_other_tabs_land())

pub var lesson = @shelf.last_lesson
pub var land = @shelf.land_of(@lesson)
pub live is_land_changed = @shelf.has(@lesson)

// This goes up at each change to the land, so that whatever is made from it can be made again.
pub var revision = 0
pub var latest = opening()
pub var census = Census { round: 0, standings: [] }
pub var audit = Audit.opening([])
pub var history = History()

// These wait for the next audit, so that the fortune chart isn't drawn again on every frame.
var uncharted = List<Fortune>()

pub fn load_land(chosen: Lesson) {
  drawing.finish()
  @lesson = chosen
  @shelf.note_opened(chosen)
  replace_land(@shelf.land_of(chosen))
}

pub fn reset_land() {
  @shelf.forget(@lesson)
  replace_land(@lesson.land())
}

// Otherwise this tab's next save would erase what the other has drawn.
fn adopt_other_tabs_land() {
  theirs = @shelf.land_of(@lesson)
  if theirs != @land { replace_land(theirs) }
}

fn replace_land(take other: Land) {
  drawing.forget_strokes()
  @land = other
  @revision += 1
}

pub fn change(make_change: fn(edit Land)) {
  preview(make_change)
  save()
}

// Changes the land without saving it, for a stroke that will be saved when it ends.
pub fn preview(make_change: fn(edit Land)) {
  make_change(edit @land)
  @revision += 1
}

pub fn save() { @shelf.keep(@lesson, @land) }

fn opening() -> Outcome {
  Outcome { round: 0, shells: List.filled(grid.population, starting_shells), bets: [] }
}

// Every game is the same at round 0, so this needn't wait for the engine.
pub fn show_opening() {
  (@latest, @history, @uncharted) = (opening(), History(), [])
  following.start_over()
  @audit = Audit.opening(following.party.cells())
  record_census(Census.of(@latest.shells, @land.homes, 0))
}

pub fn record_outcome(take outcome: Outcome) {
  for counted in outcome.censuses { @history.add(counted) }
  @uncharted.extend(outcome.fortunes)
  @latest = outcome
}

// A gift changes the shells, and plays no round.
pub fn record_shells(take shells: List<Shells>) { @latest.shells = shells }

pub fn record_audit(take audited: Audit) {
  following.note(replace(edit @uncharted, []) + audited.fortunes())
  @audit = audited
}

pub fn record_census(take counted: Census) {
  @history.add(counted)
  @census = counted
}
