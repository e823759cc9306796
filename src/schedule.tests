import sim
import ./findings
import ./helpers { plan_for, reading, repeats_needed, trial }
import ./measurement { Measurement, Outcome }

// Plays a schedule to its end, and describes each round. The biased counters only read true in
// `sound_rounds`.
fn rounds(plan: Plan, biased: [Str] = [], sound_rounds: [Int] = []) -> List<Text> {
  var schedule = Schedule(plan), described = List<Text>()
  loop {
    round = schedule.next_round()
    if round.is_empty() { return described }
    described.push(
      round.map(each => "{each.job.clocks.join(" ")} on {each.team.join(" ")}").join(", ")
    )
    for assignment in round {
      readings = assignment.legs("REF").map(leg => {
        reading(
          leg.counter,
          leg.pair.from,
          leg.pair.to,
          if biased.has(leg.counter) and not sound_rounds.has(described.size) { 99 } else { 0 },
        )
      })

      schedule.record(assignment, trial(readings, round: described.size))
    }
  }
}

test "a round holds as many loops as the counters allow" {
  expect rounds(plan_for(4, 5)) == ["K1 K2 on c1 c2 c3, K3 on c4 c5", "K4 on c1 c2"]
  expect rounds(plan_for(2, 2)) == ["K1 on c1 c2", "K2 on c1 c2"]
}

test "a bad loop is repeated whole on other counters" {
  expect rounds(plan_for(2, 6), ["c2"]) == ["K1 K2 on c1 c2 c3", "K1 K2 on c4 c5 c6"]
}

test "with too few other counters for the whole loop, its clocks take turns on them" {
  expect rounds(plan_for(2, 5), ["c2"]) == ["K1 K2 on c1 c2 c3", "K1 on c4 c5", "K2 on c4 c5"]
}

test "a clock tries every two counters before any two again, until its repeats run out" {
  expect rounds(Plan { ..plan_for(1, 3), max_repeats: 3 }, ["c1", "c2"])
    == ["K1 on c1 c2", "K1 on c3 c1", "K1 on c2 c3", "K1 on c1 c2"]
}

test "every clock has its first try before any has a second" {
  expect rounds(Plan { ..plan_for(2, 2), max_repeats: 1 }, ["c1"])
    == ["K1 on c1 c2", "K2 on c1 c2", "K1 on c1 c2", "K2 on c1 c2"]
}

// By the fifth round, every three of the counters have failed together.
test "a repeat's counters go to a waiting clock, and it only runs beside the last first try" {
  biased = ["c1", "c2", "c3", "c4"]
  expect rounds(plan_for(9, 4), biased)[4] == "K9 on c1 c2, K1 on c4 c3"
  expect rounds(plan_for(11, 4), biased)[4..6]
    == ["K9 on c1 c2, K10 on c3 c4", "K11 on c1 c3, K1 on c4 c2"]
}

test "a lab's only counter measures each clock once, since a repeat couldn't check it" {
  expect rounds(plan_for(2, 1)) == ["K1 on c1", "K2 on c1"]
}

test "once a faulty counter has been found, it's left out" {
  expect rounds(plan_for(6, 3), ["c2"])[..5]
    == ["K1 K2 on c1 c2 c3", "K3 on c1 c2", "K4 on c3 c1", "K5 on c1 c3", "K6 on c1 c3"]
}

test "whichever of three counters is faulty, it's found within three rounds" {
  faulty = each("c1", "c2", "c3")
  expect not rounds(plan_for(9, 3), [faulty])[3..].any(round => round.contains(faulty))
}

test "however long the campaign, a biased counter leaves no use for more repeats than are needed" {
  set_time_limit(120s)
  counter_count = each(3..=6)
  biased = "c{each(1..=counter_count)}"
  for clock_count in 1..=60 {
    plan = Plan {
      ..plan_for(clock_count, counter_count),
      max_repeats: repeats_needed(counter_count),
    }

    expect rounds(plan, [biased]) == rounds(Plan { ..plan, max_repeats: 99 }, [biased])
  }
}

test "a faulty counter is tried again once its suspicion has lapsed" {
  expect rounds(plan_for(31, 3), ["c1"])[11..].any(round => round.contains("c1"))
}

test "a fault that comes and goes, and so puts the blame on sound counters, takes three repeats" {
  plan = Plan { ..plan_for(15, 4), max_repeats: 3 }
  sound_rounds = [3, 5, 6, 7, 8, 9, 10, 11, 13, 15, 16, 20, 25]
  expect rounds(plan, ["c1"], sound_rounds)
    == rounds(Plan { ..plan, max_repeats: 99 }, ["c1"], sound_rounds)
}

type Behavior = sound | biased | late | silent | no_signal
type Cycle = List<Behavior> where it.size > 0
type ClockCount = Int where 1 <= it <= 40
type CounterCount = Int where 3 <= it <= 7

fn outcome_in(round: Size, cycle: Cycle, leg: Leg) -> Outcome {
  Leg { counter, pair } = leg
  match cycle[round % cycle.size] {
    :sound => :usable(reading(counter, pair.from, pair.to, 0))
    :biased => :usable(reading(counter, pair.from, pair.to, 11))
    :late => :usable(reading(counter, pair.from, pair.to, 0, start: 5s))
    :silent => :lost(:counter_failed)
    :no_signal => :lost(:no_signal)
  }
}

test "whatever one counter does from round to round, three repeats check every working clock" (
  clock_count: ClockCount,
  counter_count: CounterCount,
  cycle: Cycle,
  dead_numbers: List<ClockCount>,
) {
  dead = dead_numbers.map(n => "K{n}")
  plan = Plan { ..plan_for(clock_count, counter_count), max_repeats: 3 }
  faulty = plan.counters[Sim.below(counter_count)]
  var schedule = Schedule(plan), trials = List<Trial>()
  for round in 1..=4 * clock_count {
    for assignment in schedule.next_round() {
      legs = assignment.legs("REF")
      var played =
        trial(legs.map(leg => reading(leg.counter, leg.pair.from, leg.pair.to, 0)), round)
      if assignment.team.find(faulty) is some(at) {
        played.measurements[at].outcome = outcome_in(round, cycle, legs[at])
      }

      for at, leg in legs {
        if dead.has(leg.pair.from) or dead.has(leg.pair.to) {
          played.measurements[at].outcome = :lost(:no_signal)
        }
      }

      schedule.record(assignment, played)
      trials.push(played)
    }
  }

  expect schedule.next_round().is_empty()
  for finding in findings.of_clocks(plan, trials) {
    expect (finding.offset is :cross_checked(_, _)) == not dead.has(finding.clock)
  }
}

type Rack = List<Cycle> where 2 <= it.size <= 6
type FewClocks = Int where 1 <= it <= 12

fn has_pair(teams: [Team], a: Str, b: Str) -> Bool {
  teams.any(team => team.size == 2 and team.has(a) and team.has(b))
}

// Measures the loop on counters c1, c2, …, each of which follows its cycle in the rack.
fn play(assignment: Assignment, rack: Rack, round: Size) -> Trial {
  measurements = assignment.legs("REF").map(leg => {
    number = leg.counter.trim_prefix("c").to_int() else panic("not a counter of plan_for")
    Measurement { leg, outcome: outcome_in(round, rack[number - 1], leg) }
  })

  Trial { ..trial([], round), measurements }
}

test "from the fourth repeat on, a clock goes through the pairs that aren't known to be faulty" (
  clock_count: FewClocks,
  rack: Rack,
) {
  plan = Plan { ..plan_for(clock_count, rack.size), max_repeats: 9 }
  var schedule = Schedule(plan), suspects = Suspects(), tried = Map<Text, List<Team>>()
  for round in 1..=10 * clock_count {
    others = plan.counters.filter(counter => not suspects.has_culprit([counter]))
    for assignment in schedule.next_round() {
      team = assignment.team
      for clock in assignment.job.clocks {
        edit earlier = tried.get_or_insert(clock, [])
        if earlier.size >= 4 and others.size >= 2 {
          expect team.size == 2 and team.all(counter => others.has(counter))
          expect has_pair(earlier, team[0], team[1])
            == others.all(a => others.all(b => a == b or has_pair(earlier, a, b)))
        }

        earlier.push(team)
      }

      played = play(assignment, rack, round)
      schedule.record(assignment, played)
      suspects.record(played, plan.verdict(played))
    }
  }

  expect schedule.next_round().is_empty()
}

// How much there is against giving the counter to a clock that has failed on these teams, in the
// order that NOTES.md gives.
fn objections(standing: Standing, failed: [Team]) -> (Bool, Bool, Int, Bool) {
  alone = failed.filter(team => team.size == 2)
  (
    failed.size >= 3 and alone.all(team => team.has(standing.counter)),
    standing.is_faulty,
    failed.count(team => team.has(standing.counter)),
    standing.suspicion_count > 0,
  )
}

test "however old the suspicions are, no repeat passes over a counter that suits it better" (
  clock_count: ClockCount,
  rack: Rack,
) {
  plan = plan_for(clock_count, rack.size)

  // Every loop is recorded in `timeless` as if it were in round 1, so no suspicion there can age.
  var schedule = Schedule(plan), timeless = Suspects()
  for round in 1..=6 * clock_count {
    standings = timeless.standings(plan.counters)
    for assignment in schedule.next_round() {
      (team, failed) = (assignment.team, assignment.job.failed_teams)
      shuns_faulty = failed.size >= 4 and standings.count(each => not each.is_faulty) >= 2
      for taken in standings.filter(each => team.has(each.counter) and not failed.is_empty()) {
        expect not (shuns_faulty and taken.is_faulty)
        partners = team.filter(counter => counter != taken.counter)
        for other in standings {
          if team.has(other.counter) or (shuns_faulty and other.is_faulty) { continue }
          if objections(other, failed) < objections(taken, failed) {
            expect partners.size == 1 and has_pair(failed, partners[0], other.counter)
          }
        }
      }

      played = play(assignment, rack, round)
      schedule.record(assignment, played)
      timeless.record(Trial { ..played, round: 1 }, plan.verdict(played))
    }
  }

  expect schedule.next_round().is_empty()
}

test "whatever the counters do, no round that leaves a clock untried has a repeat" (
  clock_count: ClockCount,
  rack: Rack,
) {
  plan = plan_for(clock_count, rack.size)
  var schedule = Schedule(plan), tried = Set<Text>()
  for round in 1..=clock_count {
    var has_repeat = false
    for assignment in schedule.next_round() {
      for clock in assignment.job.clocks {
        if not tried.add(clock) { has_repeat = true }
      }

      schedule.record(assignment, play(assignment, rack, round))
    }

    expect not has_repeat or tried.size == clock_count
  }

  expect tried.size == clock_count
}
