const goal = Goal { limit: 37.0, highest: 90 }

// The second hour is milder, but windy.
const hours = Hours { outdoor: [10.0, 25.0], wind: [0.0, 32.0] }

fn calm(share: model.Share) -> Exposure { Exposure { calm: share, per_wind: 0.0 } }

test "the spot that needs the most heat is blamed" {
  expect advise(hours, [calm(0.25), calm(0.5), calm(0.1)], goal)
    == Advice { setting: 65, blame: Blame { spot: 1, too_low: 64 } }
}

test "a drafty spot can be worse than one that's colder in still air" {
  expect advise(hours, [calm(0.5), Exposure { calm: 0.25, per_wind: 0.015625 }], goal)
    == Advice { setting: 74, blame: Blame { spot: 1, too_low: 73 } }
}

test "of spots that need the same setting, the colder is blamed, and then the first" {
  expect advise(hours, [calm(0.5), calm(0.505), calm(0.505)], goal)
    == Advice { setting: 65, blame: Blame { spot: 1, too_low: 64 } }
}

// At 64 degrees, 0.00001 of exposure is 0.00054 degree.
test "a tie is measured from the coldest spot, and not from one to the next" {
  expect advise(hours, [calm(0.505), calm(0.50501), calm(0.50502)], goal).blame?.spot == 1
}

test "a spot that's safe isn't blamed, however close it is to the coldest" {
  expect advise(hours, [calm(0.49998), calm(0.49999)], goal)
    == Advice { setting: 65, blame: Blame { spot: 1, too_low: 64 } }
}

test "a tie after insulating goes to the first spot" {
  expect after_insulating(hours, [calm(0.6), calm(0.505), calm(0.50501)], goal, 0, 50).blame?.spot
    == 1
}

test "no setting is recommended if none is safe" {
  expect advise(hours, [calm(0.8), calm(0.9)], goal)
    == Advice { setting: none, blame: Blame { spot: 1, too_low: 90 } }
}

test "nothing is blamed if no heat is needed" {
  expect advise(Hours { outdoor: [40.0], wind: [0.0] }, [calm(1.0)], goal)
    == Advice { setting: heating_off, blame: none }
}

test "insulating one spot only helps until another takes over" {
  spots = [calm(0.4), calm(0.5)]
  expect after_insulating(hours, spots, goal, 1, 10)
    == Advice { setting: 60, blame: Blame { spot: 1, too_low: 59 } }
  expect after_insulating(hours, spots, goal, 1, each(50, 100))
    == Advice { setting: 56, blame: Blame { spot: 0, too_low: 55 } }
}
