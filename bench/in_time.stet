// Runs levels that are large or awkward in each way through a built program, and prints how long
// each takes. Every floor passes the package's own check, and each part has to end in time. The
// levels are in trials/, which has a file for each promise about time.

import random
import rooms { Floor, Planner, default_effort }
import ./digest { mix_floor }
import ./trials/finding
import ./trials/finishing
import ./trials/giving_up
import ./trials/giving_up_on_site
import ./trials/preparing
import ./trials/trial { Trial }

// How long a fixed job takes on the machine that the limits were chosen on.
const usual_sorting_time = 20ms

// Returns how many times slower than that machine this one is just now, or 1 if it's no slower.
fn slowness() -> F64 {
  var rng = random.new(1)
  var numbers = List.filled_by(1_000_000, _ => rng.next())
  start = Clock.monotonic()
  numbers.sort_with((a, b) => a < b)
  time = Clock.monotonic() - start
  if not numbers.is_sorted() { panic("sorting puts numbers in order") }
  max(1.0, time.float_seconds() / usual_sorting_time.float_seconds())
}

// Returns whether the level was prepared and searched in time.
fn is_in_time(trial: Trial) -> Bool {
  level = trial.level()

  // The default is meant for a few hundred rooms of an ordinary size.
  max_effort = if trial.is_possible { 20 * default_effort } else { default_effort }
  slowness_before = slowness()
  start = Clock.monotonic()
  planner = Planner.new(level)
  prepared = Clock.monotonic()
  floor: Floor? = planner.arrange(trial.seed, max_effort) catch stuck {
    if trial.stuck is some(expected) and stuck != expected { panic("{trial.name}: {stuck}") }
    none
  }

  (to_prepare, to_search) = (prepared - start, Clock.monotonic() - prepared)
  if (floor is not none) != trial.is_possible { panic("{trial.name}: the wrong outcome") }
  if trial.has_front_door is some(has_one) and (floor?.front_door is not none) != has_one {
    panic("{trial.name}: the wrong front door")
  }

  if trial.digest is some(digest) and floor.map(found => mix_floor(0, found)) != digest {
    panic("{trial.name}: the floor has changed")
  }

  scale = max(slowness_before, slowness())
  Console.print(
    "{trial.name}: prepared in {to_prepare}, searched in {to_search} (slowness {scale.to_fixed(1)})"
  )

  to_prepare.float_seconds() <= scale * trial.preparing_limit.float_seconds()
    and to_search.float_seconds() <= scale * trial.searching_limit.float_seconds()
}

fn main() -> u8 {
  promises = [
    ("Preparing", preparing.trials()),
    ("Finding a floor", finding.trials()),
    ("Giving up", giving_up.trials()),
    ("Giving up on a site", giving_up_on_site.trials()),
    ("Finishing a floor", finishing.trials()),
  ]

  var status: u8 = 0
  for (promise, trials) in promises {
    Console.print("== {promise}")
    for trial in trials {
      // A busy machine can spoil one run, but slow code is slow every time.
      if not (is_in_time(trial) or is_in_time(trial) or is_in_time(trial)) {
        Log.line("{trial.name}: too slow")
        status = 1
      }
    }
  }

  status
}
