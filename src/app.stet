// The state of the interface. This module knows nothing about the screen or the keys.
import ./game { Game }

pub data App { seed: Int, game: Game }

pub fn App.new(seed: Int) -> App { App { seed, game: Game.new(seed) } }
