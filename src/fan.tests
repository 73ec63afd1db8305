import random
import ./house { Minutes, State }
import ./population
import ./samples
import ./scenario { HouseType, Program }

// A type of house and a program that favor the ends of each range.
fn any_rules(edit rng: random.Rng) -> (HouseType, Program) {
  kind = HouseType {
    ..samples.ranch(),
    cooling_w: [5000.0, 12_300.0, 90_000.0][rng.below(3)],
    deadband_f: [0.0, 1.5][rng.below(2)],
    rest_minutes: [0, 1, 2, 5, 30][rng.below(5)],
    agreed_minutes: [0, 1, 17, 40, 1440][rng.below(5)],
    opt_out_percent: [0.0, 80.0, 100.0][rng.below(3)],
  }

  program = Program {
    ..samples.street().program,
    raise_f: [0.0, 1.0, 4.0][rng.below(3)],
    max_indoor_f: [50.0, 76.5, 82.0][rng.below(3)],
  }

  (kind, program)
}

type Few = Int where 1 <= it <= width
type HoldCount = Int where 1 <= it <= 40

test "each branch counts what its houses do by themselves" (
  seed: u32,
  count: Few,
  size: HoldCount,
) {
  var rng = random.new(seed)
  (kind, program) = any_rules(edit rng)
  today: weather.Day = List.filled_by(minutes_per_day, minute => Weather {
    outdoor: F32(98 + minute % 13),
    sun: F32(minute % 7 * 130),
  })

  opening = minutes_per_day - 60
  releases = List.filled_by(size, _ => rng.between(opening + 1, minutes_per_day - 1)).sorted()
  holds =
    releases.map(at => Hold { raise_at: max(at - kind.agreed_minutes, opening), release_at: at })

  var houses = Batch.empty(4300, Minutes(kind.rest_minutes)), starts = List<(House, State)>()
  for lane in 0..count {
    (home, drawn) = population.draw(kind, program, edit rng)
    var state = drawn
    for _ in 0..rng.below(40) { state = house.step(home, state, today[0], false) }
    houses.put(width + lane, home, state)
    starts.push((home, state))
  }

  // The second time shows that nothing is left over from the first.
  var fan = Fan(holds, opening, kind.rest_minutes)
  for _ in 0..2 { fan.add(houses, 1, today) }
  counted = fan.finish(List.filled(opening, 0))

  all_holds: List<Hold> = [house.no_hold] + holds
  for branch, hold in all_holds {
    var states = starts.map(start => start.1)
    for minute in opening..minutes_per_day {
      for lane, edit state in states {
        is_asked = hold.raise_at <= minute < hold.release_at
        state = house.step(starts[lane].0, state, today[minute], is_asked)
      }

      expect counted.at(branch, minute) == 2 * states.count(state => state.is_running)
    }
  }
}
