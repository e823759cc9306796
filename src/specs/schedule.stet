// The terms that the schedule's claims are written in. None of this runs, and it doesn't use the
// code's constants, so that a slip in one of those fails a proof.
part of schedule

// What README.md promises. One faulty counter can't cost a clock that may have this many repeats,
// and after them a clock avoids counters that are known to be faulty.
const promised_repeats = 3

// A triangle is only repeated whole if there are three counters besides its own three.
spec fn has_room_for_two_triangles(plan: Plan) -> Bool { plan.counters.size >= 3 + 3 }

pub spec fn share_no_counter(round: [Assignment]) -> Bool {
  every j in 0..round.size {
    every i in 0..j {
      every counter in round[i].team { not round[j].team.has(counter) }
    }
  }
}

// Whether this schedule could have made the assignment. With three counters or more, each counter
// is then left out of a pair among a job's first four teams.
pub spec fn Schedule.can_record(self, assignment: Assignment) -> Bool {
  are_varied(assignment.job.failed_teams + [assignment.team], @plan.counters)
    and are_varied(assignment.job.failed_teams, @plan.counters)
    and (assignment.job.clocks.size == 1
      or not assignment.job.is_repeat()
      or has_room_for_two_triangles(@plan))
    and assignment.job.is_borne_out(@recorded, @plan)
    and (assignment.team.size > 1 or @plan.counters.size == 1)
    and every counter in assignment.team { @plan.counters.has(counter) }
}

// Whether the clock has had a good loop, or one alone with the reference that this counter had no
// part in. A triangle that failed doesn't count, since its other clock may have been the cause.
spec fn got_past(clock: Str, counter: Str, trials: [Trial], plan: Plan) -> Bool {
  any trial in trials {
    trial.visits(clock)
      and (plan.verdict(trial) is :good(_)
        or (trial.measurements.size == 2
          and every measurement in trial.measurements { measurement.leg.counter != counter }))
  }
}

// Rule 5: with enough repeats, no one counter can cost a working clock its check, so long as two
// others are usable. That one needn't be usable itself, since zeroing may have left it out.
pub spec fn was_tried_enough(clock: Str, trials: [Trial], usable: [Text], plan: Plan) -> Bool {
  plan.max_repeats < promised_repeats or every counter: Text {
    if has_two_others(counter, usable) { got_past(clock, counter, trials, plan) }
  }
}

spec fn has_two_others(counter: Str, counters: [Text]) -> Bool {
  any a in counters {
    any b in counters { a != b and a != counter and b != counter }
  }
}

pub spec fn Schedule.is_queued(self, clock: Text) -> Bool {
  @untried.items().has(clock) or any job in @repeats.items() { job.clocks.has(clock) }
}

spec fn Schedule.waiting(self) -> Int { @untried.size + @repeats.size }

spec fn Schedule.holds(self, clock: Text, round: [Assignment]) -> Bool {
  @is_queued(clock) or any each in round { each.has_clock(clock) }
}

pub spec fn Schedule.accounts_for(self, clock: Text) -> Bool {
  @is_queued(clock) or was_tried_enough(clock, @recorded, @plan.counters, @plan)
}

// From its fourth repeat on, a clock takes no counter that's known to be faulty while two others
// aren't.
pub spec fn Schedule.avoids_known_faults(self, assignment: Assignment) -> Bool {
  assignment.job.failed_teams.size <= promised_repeats
    or @plan.counters.count(counter => not @suspects.has_culprit([counter])) < 2
    or every counter in assignment.team { not @suspects.has_culprit([counter]) }
}

pub spec fn Assignment.has_clock(self, clock: Text) -> Bool { @job.clocks.has(clock) }

// Whether these legs are on the team's counters, and lead to each of the job's clocks.
pub spec fn Assignment.is_met_by(self, legs: [Leg]) -> Bool {
  legs.size == @team.size
    and every i, leg in legs { leg.counter == @team[i] }
    and every i, clock in @job.clocks { legs.get(i) is some(leg) and leg.pair.to == clock }
}

spec fn has_work(counter: Text, round: [Assignment]) -> Bool {
  any assignment in round { assignment.team.has(counter) }
}

spec fn are_free(team: [Text], busy: Set<Text>) -> Bool {
  every counter in team { not busy.has(counter) }
}

spec fn are_not_faulty(counters: [Text], standings: [Standing]) -> Bool {
  every counter in counters {
    any standing in standings { standing.counter == counter and not standing.is_faulty }
  }
}
