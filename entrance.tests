import ./level { Level }
import ./planner { Planner }
import ./samples { demo_shapes, level_of, on_site, ring }

fn closets(count: Size, connections: [(Int, Int)]) -> Level {
  level_of(demo_shapes()[..1], count, connections)
}

fn entered_by(level: Level, room: Int) -> Level { Level { ..level, entrance: room } }

test "an entrance has to be one of the level's rooms" {
  level = closets(5, ring(0, 4))
  expect Planner.new(entered_by(level, 5)) fails :unknown_entrance(5)
  expect Planner.new(entered_by(level, -1)) fails :unknown_entrance(-1)
  expect Planner.new(entered_by(closets(0, []), 0)) fails :unknown_entrance(0)
  expect Planner.new(entered_by(level, 4)).level.entrance == 4
}

test "a bad entrance doesn't hide another mistake" {
  expect Planner.new(entered_by(closets(2, [(0, 0)]), 5)) fails :leads_to_itself(0)
  expect Planner.new(entered_by(on_site(closets(1, []), 4, 4), 5)) fails :no_place(0)
}

test "an impossible loop is named when one of its rooms is the entrance" {
  set_time_limit(120s)
  planner = Planner.new(entered_by(closets(5, ring(0, 4)), 0))
  expect planner.arrange(each(0..10)) fails :open_loop([0, 1, 2, 3, 4])
}
