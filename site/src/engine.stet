// The game as it's kept in Wasm, which plays a round several times as fast as JavaScript does. The
// page holds a handle to it, and gets copies of what it needs to show.
import ./game { Game }
import ./land { Land }
import ./purses { Shells }

pub unique type Engine { game: Game, land: Land }

pub data Snapshot { rounds: Size, shells: List<Shells> }

export fn Engine.new(seed: Int, take land: Land) -> Engine { Engine { game: Game(seed), land } }

export fn Engine.play(edit self, rounds: Size) -> Snapshot {
  for _ in 0..rounds {
    @game.play_round(@land, _ => {})
  }

  Snapshot { rounds: @game.rounds, shells: @game.purses.shells }
}
