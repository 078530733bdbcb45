import ../testing/paddocks { ragged_paddock, rectangle, some_guide, some_machine }
import ./machine { Machine }

const seeder = Machine { width: 10.0, turning_radius: 5.0 }

test "any line can be eased, and one that's easy already is left alone" (
  ground: u32,
  rig: u32,
  line: u32,
) {
  job = Job(ragged_paddock(ground), some_machine(rig))
  gentle = eased(some_guide(line), job) else panic("a straight line always does")
  expect job.passes_in_reach(gentle)
    .all(pass => pass.track.tightest() >= job.machine.turning_radius)
  expect eased(gentle, job) == gentle
}

test "the best straight line in a rectangle runs along it, half a width inside the strip" {
  expect best_straight(Job(rectangle(300, 100), seeder), Prices {})
    == some([Point(30, 25), Point(150, 25), Point(270, 25)])
}

test "refining a crooked line makes it cheaper" {
  job = Job(rectangle(300, 100), seeder)
  crooked: Guide = [Point(0, 30), Point(150, 55), Point(300, 60)]
  better = refined(crooked, job, Prices {}) else panic("it can be driven as it is")
  expect advice.cost(Layout(job, better), Prices {}) < advice.cost(Layout(job, crooked), Prices {})
}

test "nothing is suggested where no turn has room" {
  job = Job(rectangle(300, 100), Machine { ..seeder, turning_radius: 20.0, laps: 1 })
  expect best_straight(job, Prices {}) is none
  expect refined([Point(0, 25), Point(300, 25)], job, Prices {}) is none
}
