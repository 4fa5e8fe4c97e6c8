// What the package answers for a level, as a value that can be compared.

import rooms { Floor, Level, LevelError, Planner, Stuck, default_effort }

pub type Answer = found(Floor) | stuck(Stuck) | refused(LevelError)

pub fn answer_of(planner: Planner, seed: i128, max_effort: Int = default_effort) -> Answer {
  floor = planner.arrange(seed, max_effort) catch stuck { return :stuck(stuck) }
  :found(floor)
}

// Prepares a level once, and returns its answer with each effort.
pub fn answers_for(level: Level, seed: i128, efforts: [Int]) -> List<Answer> {
  planner = Planner.new(level) catch mistake { return efforts.map(_ => Answer.refused(mistake)) }
  efforts.map(max_effort => answer_of(planner, seed, max_effort))
}
