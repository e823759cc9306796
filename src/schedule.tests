import sim
import ./findings
import ./helpers { UpTo40Clocks, plan_for, reading, repeats_needed, trial }
import ./measurement { Measurement, Outcome }

data Played { assignment: Assignment, trial: Trial }

// Plays a schedule to its end, and returns each round's loops. `outcome` says what comes of a leg
// in the round of that number.
fn play(plan: Plan, outcome: fn(Size, Leg) -> Outcome) -> List<List<Played>> {
  var schedule = Schedule(plan), played = List<List<Played>>()
  for round in 1..=(1 + plan.max_repeats) * plan.clocks.size {
    assignments = schedule.next_round()
    if assignments.is_empty() { break }
    loops = assignments.map(assignment => {
      measurements =
        assignment.legs("REF").map(leg => Measurement { leg, outcome: outcome(round, leg) })
      Played { assignment, trial: Trial { ..trial([], round), measurements } }
    })

    for each in loops { schedule.record(each.assignment, each.trial) }
    played.push(loops)
  }

  expect schedule.next_round().is_empty()
  played
}

type Behavior = sound | biased | late | silent | no_signal

fn outcome_of(behavior: Behavior, leg: Leg) -> Outcome {
  Leg { counter, pair } = leg
  match behavior {
    :sound => :usable(reading(counter, pair.from, pair.to, 0))
    :biased => :usable(reading(counter, pair.from, pair.to, 11))
    :late => :usable(reading(counter, pair.from, pair.to, 0, start: 5s))
    :silent => :lost(:counter_failed)
    :no_signal => :lost(:no_signal)
  }
}

// Describes each round. The biased counters only read true in `sound_rounds`.
fn rounds(plan: Plan, biased: [Str] = [], sound_rounds: [Int] = []) -> List<Text> {
  played = play(plan, (round, leg) => {
    is_biased = biased.has(leg.counter) and not sound_rounds.has(round)
    outcome_of(if is_biased { :biased } else { :sound }, leg)
  })

  played.map(loops => loops.map(each => describe(each.assignment)).join(", "))
}

fn describe(assignment: Assignment) -> Text {
  "{assignment.job.clocks.join(" ")} on {assignment.team.join(" ")}"
}

test "a round holds as many loops as the counters allow" {
  expect rounds(plan_for(4, 5)) == ["K1 K2 on c1 c2 c3, K3 on c4 c5", "K4 on c1 c2"]
  expect rounds(plan_for(2, 2)) == ["K1 on c1 c2", "K2 on c1 c2"]
}

test "a bad loop is repeated whole on other counters" {
  expect rounds(plan_for(2, 6), ["c2"]) == ["K1 K2 on c1 c2 c3", "K1 K2 on c4 c5 c6"]
}

test "with too few other counters for the whole loop, its clocks take turns on them" {
  expect rounds(plan_for(2, 5), ["c2"]) == ["K1 K2 on c1 c2 c3", "K1 on c4 c5", "K2 on c4 c5"]
}

test "a clock tries every two counters before any two again, until its repeats run out" {
  expect rounds(Plan { ..plan_for(1, 3), max_repeats: 3 }, ["c1", "c2"])
    == ["K1 on c1 c2", "K1 on c3 c1", "K1 on c2 c3", "K1 on c1 c2"]
}

test "every clock has its first try before any has a second" {
  expect rounds(Plan { ..plan_for(2, 2), max_repeats: 1 }, ["c1"])
    == ["K1 on c1 c2", "K2 on c1 c2", "K1 on c1 c2", "K2 on c1 c2"]
}

// By the fifth round, every three of the counters have failed together.
test "a repeat's counters go to a waiting clock, and it only runs beside the last first try" {
  biased = ["c1", "c2", "c3", "c4"]
  expect rounds(plan_for(9, 4), biased)[4] == "K9 on c1 c2, K1 on c4 c3"
  expect rounds(plan_for(11, 4), biased)[4..6]
    == ["K9 on c1 c2, K10 on c3 c4", "K11 on c1 c3, K1 on c4 c2"]
}

test "a lab's only counter measures each clock once, since a repeat couldn't check it" {
  expect rounds(plan_for(2, 1)) == ["K1 on c1", "K2 on c1"]
}

test "once a faulty counter has been found, it's left out" {
  expect rounds(plan_for(6, 3), ["c2"])[..5]
    == ["K1 K2 on c1 c2 c3", "K3 on c1 c2", "K4 on c3 c1", "K5 on c1 c3", "K6 on c1 c3"]
}

test "whichever of three counters is faulty, it's found within three rounds" {
  faulty = each("c1", "c2", "c3")
  expect not rounds(plan_for(9, 3), [faulty])[3..].any(round => round.contains(faulty))
}

test "however long the campaign, a biased counter leaves no use for more repeats than are needed" {
  set_time_limit(120s)
  counter_count = each(3..=6)
  biased = "c{each(1..=counter_count)}"
  for clock_count in 1..=60 {
    plan = Plan {
      ..plan_for(clock_count, counter_count),
      max_repeats: repeats_needed(counter_count),
    }

    expect rounds(plan, [biased]) == rounds(Plan { ..plan, max_repeats: 99 }, [biased])
  }
}

test "a faulty counter is tried again once its suspicion has lapsed" {
  expect rounds(plan_for(31, 3), ["c1"])[11..].any(round => round.contains("c1"))
}

test "a fault that comes and goes, and so puts the blame on sound counters, takes three repeats" {
  plan = Plan { ..plan_for(15, 4), max_repeats: 3 }
  sound_rounds = [3, 5, 6, 7, 8, 9, 10, 11, 13, 15, 16, 20, 25]
  expect rounds(plan, ["c1"], sound_rounds)
    == rounds(Plan { ..plan, max_repeats: 99 }, ["c1"], sound_rounds)
}

// K4's first loop is on sound counters, but K3 is dead. c3 reads true now and then, which clears
// it, so K4's first two repeats both take it. Only its having been in each of those keeps it from
// the third.
test "a loop that a dead clock spoiled doesn't count as a try without the faulty counter" {
  plan = Plan { ..plan_for(7, 4), max_repeats: 3 }
  played = play(plan, (round, leg) => {
    if ["K3", "K6"].any(dead => dead == leg.pair.from or dead == leg.pair.to) {
      return :lost(:no_signal)
    }

    outcome_of(
      if leg.counter == "c3" and round is not 2 | 5 | 9 | 13 { :biased } else { :sound },
      leg,
    )
  })

  tries = played.flat_map(loops => loops.filter(each => each.assignment.job.clocks.has("K4")))
  expect tries.map(each => describe(each.assignment))
    == ["K3 K4 on c4 c1 c2", "K4 on c3 c1", "K4 on c3 c4", "K4 on c4 c2"]
  expect plan.verdict(tries[3].trial) is :good(_)
}

// What a counter does from round to round, over and over.
type Cycle = List<Behavior> where it.size > 0
type CounterCount = Int where 3 <= it <= 7

test "whatever one counter does from round to round, three repeats check every working clock" (
  clock_count: UpTo40Clocks,
  counter_count: CounterCount,
  cycle: Cycle,
  dead_numbers: List<UpTo40Clocks>,
) {
  dead = dead_numbers.map(n => "K{n}")
  plan = Plan { ..plan_for(clock_count, counter_count), max_repeats: 3 }
  faulty = plan.counters[Sim.below(counter_count)]
  played = play(plan, (round, leg) => {
    if dead.has(leg.pair.from) or dead.has(leg.pair.to) { return :lost(:no_signal) }
    outcome_of(if leg.counter == faulty { cycle[round % cycle.size] } else { :sound }, leg)
  })

  trials = played.flat_map(loops => loops.map(each => each.trial))
  for finding in findings.of_clocks(plan, trials) {
    expect (finding.offset is :cross_checked(_, _)) == not dead.has(finding.clock)
  }
}

type Cycles = List<Cycle> where 2 <= it.size <= 6
type UpTo12Clocks = Int where 1 <= it <= 12

fn has_pair(teams: [Team], a: Str, b: Str) -> Bool {
  teams.any(team => team.size == 2 and team.has(a) and team.has(b))
}

// Plays the schedule on counters c1, c2, …, each of which follows its own cycle.
fn play_cycles(plan: Plan, cycles: Cycles) -> List<List<Played>> {
  play(plan, (round, leg) => {
    cycle = cycles[plan.counters.find(leg.counter) else panic("not a counter of the plan")]
    outcome_of(cycle[round % cycle.size], leg)
  })
}

test "from the fourth repeat on, a clock goes through the pairs that aren't known to be faulty" (
  clock_count: UpTo12Clocks,
  cycles: Cycles,
) {
  plan = Plan { ..plan_for(clock_count, cycles.size), max_repeats: 9 }
  var suspects = Suspects(), tried = Map<Text, List<Team>>()
  for loops in play_cycles(plan, cycles) {
    others = plan.counters.filter(counter => not suspects.has_culprit([counter]))
    for played in loops {
      team = played.assignment.team
      for clock in played.assignment.job.clocks {
        edit earlier = tried.get_or_insert(clock, [])
        if earlier.size >= 4 and others.size >= 2 {
          expect team.size == 2 and team.all(counter => others.has(counter))
          expect has_pair(earlier, team[0], team[1])
            == others.all(a => others.all(b => a == b or has_pair(earlier, a, b)))
        }

        earlier.push(team)
      }

      suspects.record(played.trial, plan.verdict(played.trial))
    }
  }
}

// How much there is against giving the counter to a clock that has failed on these teams, in the
// order that NOTES.md gives.
fn objections(standing: Standing, failed: [Team]) -> (Bool, Bool, Int, Bool) {
  alone = failed.filter(team => team.size == 2)
  (
    failed.size >= 3 and alone.all(team => team.has(standing.counter)),
    standing.is_faulty,
    failed.count(team => team.has(standing.counter)),
    standing.suspicion_count > 0,
  )
}

test "however old the suspicions are, no repeat passes over a counter that suits it better" (
  clock_count: UpTo40Clocks,
  cycles: Cycles,
) {
  plan = plan_for(clock_count, cycles.size)

  // Every loop is recorded in `timeless` as if it were in round 1, so no suspicion there can age.
  var timeless = Suspects()
  for loops in play_cycles(plan, cycles) {
    standings = timeless.standings(plan.counters)
    for played in loops {
      (team, failed) = (played.assignment.team, played.assignment.job.failed_teams)
      shuns_faulty = failed.size >= 4 and standings.count(each => not each.is_faulty) >= 2
      for taken in standings.filter(each => team.has(each.counter) and not failed.is_empty()) {
        expect not (shuns_faulty and taken.is_faulty)
        partners = team.filter(counter => counter != taken.counter)
        for other in standings {
          if team.has(other.counter) or (shuns_faulty and other.is_faulty) { continue }
          if objections(other, failed) < objections(taken, failed) {
            expect partners.size == 1 and has_pair(failed, partners[0], other.counter)
          }
        }
      }

      timeless.record(Trial { ..played.trial, round: 1 }, plan.verdict(played.trial))
    }
  }
}

test "whatever the counters do, no round that leaves a clock untried has a repeat" (
  clock_count: UpTo40Clocks,
  cycles: Cycles,
) {
  plan = plan_for(clock_count, cycles.size)
  var tried = Set<Text>()
  for loops in play_cycles(plan, cycles).first_items(clock_count) {
    var has_repeat = false
    for played in loops {
      for clock in played.assignment.job.clocks {
        if not tried.add(clock) { has_repeat = true }
      }
    }

    expect not has_repeat or tried.size == clock_count
  }

  expect tried.size == clock_count
}
