// The game as it's kept in Wasm, which plays a round several times as fast as JavaScript does. The
// page holds a handle to it, and gets copies of what it needs to show.
import ./census { Census }
import ./game { Game }
import ./land { Land }
import ./purses { Shells }

pub unique type Engine { game: Game, land: Land }

export fn Engine.new(seed: Int, take land: Land) -> Engine { Engine { game: Game(seed), land } }

export fn Engine.set_land(edit self, take land: Land) { @land = land }

// Returns everyone's shells, as they are after these rounds.
export fn Engine.play(edit self, rounds: Size) -> List<Shells> {
  for _ in 0..rounds {
    @game.play_round(@land, _ => {})
  }

  @game.purses.shells
}

export fn Engine.take_census(self) -> Census {
  Census.of(@game.purses.shells, @land.homes, @game.rounds)
}
