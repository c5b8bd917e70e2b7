import ./samples { plant, three_houses }
import ./starts { drive_when_ready }

const one_house: List<Task> = [:collect("a"), :unload("near")]

test "a plan has each stop's times and liters" {
  expect drive(three_houses(), one_house) == Plan {
    start: 480,
    stops: [
      Stop { task: :collect("a"), liters: 4000, arrive: 500, begin: 500, leave: 530 },
      Stop { task: :unload("near"), liters: 4000, arrive: 540, begin: 540, leave: 560 },
    ],
    finish: 570,
    driving: 40,
  }
}

test "a tanker can be filled to the brim, but no further, and has to end empty" {
  tasks: List<Task> = [:collect("a"), :collect("b"), :unload("near")]
  expect drive(Problem { ..three_houses(), aboard: 1000 }, tasks) is not none
  expect drive(Problem { ..three_houses(), aboard: 1001 }, tasks) is none
  expect drive(three_houses(), tasks[..2]) is none
}

test "a lane has to be as wide as the tanker needs" {
  expect drive(Problem { ..three_houses(), min_lane_cm: 301 }, one_house) is none
}

test "a tanker waits for a plant to open, and has to be done before it closes" {
  var problem = three_houses()
  problem.outlets["near"].windows = [
    Window { from: 480, until: 559 },
    Window { from: 600, until: 620 },
  ]
  expect drive(problem, one_house)?.finish == 630
  problem.outlets["near"].windows[1].until = 619
  expect drive(problem, one_house) is none
}

test "a tanker waits for a visit's window, which counts against the shift" {
  var problem = three_houses()
  problem.visits["a"].window = Window { from: 600, until: 660 }
  found = drive(problem, one_house) else panic("the day is long enough")
  expect found.stops[0]
    == Stop { task: :collect("a"), liters: 4000, arrive: 500, begin: 600, leave: 630 }
  expect (found.start, found.finish, found.driving) == (480, 670, 40)
  expect drive(Problem { ..problem, shift_end: 669 }, one_house) is none
}

test "a visit is still made after its window" {
  var problem = three_houses()
  problem.visits["a"].window = Window { from: 0, until: 1 }
  expect drive(problem, one_house) == drive(three_houses(), one_house)
}

test "the order of a plant's hours makes no difference" {
  var problem = three_houses()
  problem.outlets["near"].windows.insert(0, Window { from: 970, until: 1000 })
  expect drive(problem, one_house)?.finish == 570
}

test "a plant's allowance covers all of the day's trips" {
  var problem = three_houses()
  tasks = one_house + [:collect("b"), :unload("near")]
  problem.outlets["near"] = plant(1, 8000)
  expect drive(problem, tasks) is not none
  problem.outlets["near"] = plant(1, 7999)
  expect drive(problem, tasks) is none
}

test "only a trip to get rid of the load may run past the shift" {
  expect drive(Problem { ..three_houses(), shift_end: 570 }, one_house) is not none
  expect drive(Problem { ..three_houses(), shift_end: 569 }, one_house) is none
  expect drive(Problem { ..three_houses(), shift_end: none }, one_house) is none
  expect drive(Problem { ..three_houses(), shift_end: none, aboard: 1 }, one_house[1..]) is not none
}

test "only a trip to get rid of the load may set out before the shift" {
  early = Problem { ..three_houses(), start: 479, aboard: 1 }
  expect drive(early, one_house) is none and drive_when_ready(early, one_house)?.start == 480
  expect drive_when_ready(early, one_house[1..])?.start == 479
}
