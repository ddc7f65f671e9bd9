import server/scenarios { CommandResult }
import ./fixtures { ten_degrees }
import ./main { run_on }

const goal = Goal { limit: 37.0, highest: 90 }

// The second hour is milder, but windy.
const hours = Hours { outdoor: [10.0, 25.0], wind: [0.0, 32.0] }

fn calm(share: model.Share) -> Exposure { Exposure { calm: share, per_wind: 0.0 } }

test "the spot that needs the most heat is blamed" {
  expect advise(hours, [calm(0.25), calm(0.5), calm(0.1)], goal)
    == Advice { setting: 65, blame: Blame { spot: 1, too_low: 64 } }
}

test "a drafty spot can be worse than one that's colder in still air" {
  expect advise(hours, [calm(0.5), Exposure { calm: 0.25, per_wind: 0.015625 }], goal)
    == Advice { setting: 74, blame: Blame { spot: 1, too_low: 73 } }
}

test "of spots that need the same setting, the colder is blamed, and then the first" {
  expect advise(hours, [calm(0.5), calm(0.505), calm(0.505)], goal)
    == Advice { setting: 65, blame: Blame { spot: 1, too_low: 64 } }
}

// At 64 degrees, 0.00001 of exposure is 0.00054 degree.
test "a tie is measured from the coldest spot, and not from one to the next" {
  expect advise(hours, [calm(0.505), calm(0.50501), calm(0.50502)], goal).blame?.spot == 1
}

test "a spot that's safe isn't blamed, however close it is to the coldest" {
  expect advise(hours, [calm(0.49998), calm(0.49999)], goal)
    == Advice { setting: 65, blame: Blame { spot: 1, too_low: 64 } }
}

test "a tie after insulating goes to the first spot" {
  expect after_insulating(hours, [calm(0.6), calm(0.505), calm(0.50501)], goal, 0, 50).blame?.spot
    == 1
}

test "no setting is recommended if none is safe" {
  expect advise(hours, [calm(0.8), calm(0.9)], goal)
    == Advice { setting: none, blame: Blame { spot: 1, too_low: 90 } }
}

test "nothing is blamed if no heat is needed" {
  expect advise(Hours { outdoor: [40.0], wind: [0.0] }, [calm(1.0)], goal)
    == Advice { setting: heating_off, blame: none }
}

test "insulating one spot only helps until another takes over" {
  spots = [calm(0.4), calm(0.5)]
  expect after_insulating(hours, spots, goal, 1, 10)
    == Advice { setting: 60, blame: Blame { spot: 1, too_low: 59 } }
  expect after_insulating(hours, spots, goal, 1, each(50, 100))
    == Advice { setting: 56, blame: Blame { spot: 0, too_low: 55 } }
}

test "of two pipes that fall to the same temperature, the first is the worst" with scenarios {
  march = List.filled_by(24, hour => "2024-03-15 {hour.zero_pad(2)}:00,10,0\n").join("")
  inside = """
    time,spot,indoor_f,pipe_f
    2024-01-15 00:00,Kitchen,60,38
    2024-01-15 01:00,Kitchen,60,38
    2024-01-15 02:00,Kitchen,60,38
    2024-01-15 00:00,Bath,60,42
    2024-01-15 01:00,Bath,60,40
    2024-01-15 02:00,Bath,60,38

    """
  stdout = """
    Set the thermostat to 59 °F.
    That keeps every pipe above 37.0 °F in the 27 hours of weather.

    The worst spot: Kitchen
    At 58 °F it falls to 36.9 °F on 2024-01-15 00:00,
    with 10.0 °F outside and a wind of 0.0 mph.

    Spot     Needs  Coldest at 59 °F  Indoor  Outdoor  Per 10 mph  Readings  Worst miss
    Kitchen  59 °F           37.4 °F   56.0%    44.0%       +0.0%         3      0.0 °F
    Bath     59 °F           37.4 °F   64.0%    36.0%       +4.0%         3      0.0 °F
    In still air a spot follows the indoor and outdoor temperatures in those shares.
    Wind adds to the outdoor share.

    Heating to 59 °F costs $13.23 over all the weather.

    Insulating Kitchen, to cut its exposure by 50%,
    would not allow a lower setting, or save anything.
    The worst spot would then be Bath.

    Weather: 2024-01-15 00:00 to 2024-03-15 23:00
    Missing hours: 1,437 of 1,464, in 1 gap. They weren't checked. The longest:
      1,437 hours from 2024-01-15 03:00

    Away 03-15 to 03-15
    Dates           Setting  Worst spot  Hours  Missing
    03-15 to 03-15    59 °F  Kitchen        24        0
    Over 1 full trip this averages $11.76, and reaches $11.76 in the trip from 2024-03-15.
    With Kitchen insulated, the schedule would average $10.32.

    """
  expect run_on(ten_degrees + march, inside, "--price 0.24 --away 03-15:03-15")
    == CommandResult { stdout }
}
