// The state of the interface. This module knows nothing about the screen or the keys.
import ./ending { Ending }
import ./game { Action, Game }

// Random worlds have short numbers, which are easy to pass on.
const random_worlds = 100_000

pub type HelpPage = basics | further_rules

// The clock runs only while playing. Until play has begun, the help is the title page.
pub type Stage = reading(page: HelpPage, is_title: Bool) | playing | paused | over(Ending)

pub data App { seed: Int, game: Game, stage: Stage }

pub fn App.new(seed: Int, stage: Stage = :reading(:basics, is_title: true)) -> App {
  App { seed, game: Game.new(seed), stage }
}

pub fn random_seed() -> Int { Random.below(random_worlds) }

pub fn App.act(edit self, action: Action) {
  @game.act(action)
  if @game.is_over() { @stage = :over(Ending.new(@game)) }
}

pub fn App.rewind(edit self) { @game.rewind() }

pub fn App.end_early(edit self) {
  @game.wait_to_the_end()
  @stage = :over(Ending.new(@game))
}
