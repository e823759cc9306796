// Why three repeats get a clock away from any one counter, whatever the suspects' standings are.
part of schedule

// Whether the counter was left out of a team of two, which measures one clock alone.
spec fn is_spared(counter: Str, teams: [Team]) -> Bool {
  any team in teams { team.size == 2 and not team.has(counter) }
}

// How far a job's teams have got toward leaving out every counter. After three teams, there are two
// counters that have each been left out of one, and those two make the fourth.
spec fn are_varied(teams: [Team], counters: [Text]) -> Bool {
  counters.size < 3 or match teams.size {
    0 | 1 => true
    2 => counters.size > 3 or teams[1].size == 2
    3 => spare_two(teams, counters)
    else => every counter: Text { is_spared(counter, teams) }
  }
}

spec fn spare_two(teams: [Team], counters: [Text]) -> Bool {
  any a in counters {
    any b in counters { a != b and is_spared(a, teams) and is_spared(b, teams) }
  }
}

spec fn has_spared_first(ranked: [Text], teams: [Team]) -> Bool {
  every j in 0..ranked.size {
    every i in 0..j {
      if is_spared(ranked[j], teams) { is_spared(ranked[i], teams) }
    }
  }
}

spec fn is_new_pair(a: Str, b: Str, teams: [Team]) -> Bool {
  every team in teams { not (team.size == 2 and team.has(a) and team.has(b)) }
}

// The team is the best two counters if they're a new pair, and is new if any two of the best three
// are.
spec fn is_best_new_pair(team: [Text], ranked: [Text], teams: [Team]) -> Bool {
  team.size == 2
    and ranked.size >= 3
    and if is_new_pair(ranked[0], ranked[1], teams) {
      team[0] == ranked[0] and team[1] == ranked[1]
    } else if is_new_pair(ranked[0], ranked[2], teams) or is_new_pair(ranked[1], ranked[2], teams) {
      is_new_pair(team[0], team[1], teams) and ranked.has(team[0]) and ranked.has(team[1])
    } else {
      true
    }
}

proof fn next_team_keeps_variety(teams: [Team], next: Team, ranked: [Text], counters: [Text]) {
  require ranked.all_distinct(counter => counter) and are_varied(teams, counters)

  // Four teams have left out every counter, so it doesn't matter which come after them.
  require if teams.size < 4 { is_permutation(ranked, counters) }
  require if teams.size < 4 and (counters.size == 3 or (counters.size > 3 and teams.size >= 2)) {
    is_best_new_pair(next, ranked, teams)
  }

  require if teams.size >= 3 { has_spared_first(ranked, teams) }
  claim are_varied(teams + [next], counters)

  if counters.size >= 3 and teams.size == 2 { third_team_spares_two(teams, next, ranked) }
  if counters.size >= 3 and teams.size == 3 {
    // Two spared counters are ranked first. If another wasn't spared, they're a new pair.
    prove is_spared(ranked[0], teams) and is_spared(ranked[1], teams)
  }
}

proof fn third_team_spares_two(teams: [Team], next: Team, ranked: [Text]) {
  require teams.size == 2 and (ranked.size > 3 or teams[1].size == 2)
  require ranked.all_distinct(counter => counter) and is_best_new_pair(next, ranked, teams)
  claim spare_two(teams + [next], ranked)

  if ranked.size == 3 {
    // Three counters make three pairs, so one of them is still new.
    prove is_new_pair(ranked[0], ranked[1], teams)
      or is_new_pair(ranked[0], ranked[2], teams)
      or is_new_pair(ranked[1], ranked[2], teams)
  }
}

// Whether the job's list of failed teams is true to the trials.
spec fn Job.is_borne_out(self, trials: [Trial], plan: Plan) -> Bool {
  every clock in @clocks {
    every counter: Text {
      if is_spared(counter, @failed_teams) { got_past(clock, counter, trials, plan) }
    }
  }
}

proof fn trial_bears_out_its_team(
  assignment: Assignment,
  trial: Trial,
  earlier: [Trial],
  plan: Plan,
) {
  require assignment.job.is_borne_out(earlier, plan)
  require assignment.is_met_by(trial.measurements.map(each => each.leg))
  claim every clock: Text {
    every counter: Text {
      if got_past(clock, counter, earlier, plan) {
        got_past(clock, counter, earlier + [trial], plan)
      }
    }
  }

  claim every clock in assignment.job.clocks {
    every counter: Text {
      if is_spared(counter, assignment.job.failed_teams + [assignment.team])
          or plan.verdict(trial) is :good(_) {
        got_past(clock, counter, earlier + [trial], plan)
      }
    }
  }
}
