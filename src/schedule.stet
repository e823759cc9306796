// Decides which loops are measured in each round, and on which counters. No round that leaves a
// clock untried has a repeat, so a dead clock can't use up the others' time.
//
// `next_round` fills a round. `next_first_try` chooses the counters for untried clocks, and
// `next_repeat` those for a loop that failed. `record` then decides what's repeated.
import ./loops { Trial }
import ./measurement { Leg, Pair }
import ./plan { Plan }
import ./suspects { Standing, Suspects }

part specs/schedule, proofs/schedule

// A pair of counters measures one clock alone, and a triangle of them measures two clocks.
const pair_size = 2
const triangle_size = 3

// This many repeats get a clock past any one faulty counter, as rule 5 promises.
const sure_repeats = 3

// The counters that measure one loop, in the order of its legs.
type Team = List<Text>

// A loop from the reference through one or two clocks, and the teams that it has failed on.
pub type Job { clocks: List<Text>, failed_teams: List<Team> = [] }
  claim @clocks.size == 1 or (@clocks.size == 2 and @failed_teams.size <= 1)

fn Job.is_repeat(self) -> Bool { not @failed_teams.is_empty() }

// Which of the job's repeats its next loop is, or 0 for its first try.
fn Job.repeat_number(self) -> Size { @failed_teams.size }

// A team has a counter for each leg, except that a lab's only counter just measures the first.
pub type Assignment { job: Job, team: Team }
  claim @team.size == @job.clocks.size + 1 or @team.size == @job.clocks.size == 1
  claim @team.all_distinct(counter => counter)

pub type Schedule {
  pub readonly plan: read Plan,
  untried: Deque<Text>,
  repeats: Deque<Job> = Deque(),
  suspects: Suspects = Suspects(),
  pub readonly recorded: ProofOnly<List<Trial>> = proof_only([]),
}
  claim every job in @repeats { job.is_repeat() }
  claim every job in @repeats { job.is_borne_out(@recorded, @plan) }
  claim every job in @repeats { are_varied(job.failed_teams, @plan.counters) }
  claim every job in @repeats { job.clocks.size == 1 or has_room_for_two_triangles(@plan) }

pub fn Assignment.legs(self, reference: Str) -> List<Leg> {
  claim @is_met_by(result)

  // The legs make a chain from the reference, and back to it unless there's only one.
  claim every i, leg in result {
    leg.pair.from == if i == 0 { reference } else { result[i - 1].pair.to }
  }

  claim result.size == 1 or result[result.size - 1].pair.to == reference

  stops: List<Text> = [reference] + @job.clocks + [reference]
  List.filled_by(@team.size, i => Leg {
    counter: @team[i],
    pair: Pair { from: stops[i], to: stops[i + 1] },
  })
}

pub fn Schedule.new(plan: Plan) -> Schedule {
  claim result.plan == plan and result.recorded.is_empty()
  claim every clock in plan.clocks { result.is_queued(clock) }

  var untried = Deque<Text>()
  for clock in plan.clocks { untried.push_back(clock) }
  Schedule { plan, untried }
}

// Returns loops that can all be measured at once, or none if the campaign is finished.
pub fn Schedule.next_round(edit self) -> List<Assignment> {
  claim share_no_counter(result)
  claim terminates
  claim every assignment in result { @can_record(assignment) }
  claim every assignment in result { (old self).avoids_known_faults(assignment) }
  claim @plan == old @plan and @recorded == old @recorded

  // Rule 11: no round that leaves a clock untried has a repeat.
  claim @untried.is_empty() or every assignment in result { not assignment.job.is_repeat() }

  // No clock is forgotten.
  claim every clock: Text {
    if (old self).is_queued(clock) { not result.is_empty() and @holds(clock, result) }
  }

  // First tries overlook old suspicions, while repeats go by them all.
  first_try_suspects = @suspects.for_first_tries()
  first_try_standings = first_try_suspects.standings(@plan.counters)
  repeat_standings = @suspects.standings(@plan.counters)

  var round = List<Assignment>(), busy = Set<Text>()
  loop {
    decreases @waiting()
    invariant share_no_counter(round)
    invariant every earlier in round {
      every counter in earlier.team { busy.has(counter) }
    }

    invariant every earlier in round { @can_record(earlier) }
    invariant every earlier in round { (old self).avoids_known_faults(earlier) }
    invariant @plan == old @plan and @recorded == old @recorded and @suspects == old @suspects
    invariant if round.is_empty() { busy.is_empty() }
    invariant every clock: Text {
      if (old self).is_queued(clock) { @holds(clock, round) }
    }

    assignment = @next_first_try(first_try_suspects, first_try_standings, busy)
      else @next_repeat(repeat_standings, busy)
      else break
    busy.extend(assignment.team)
    round.push(assignment)
  }

  // Repeats are handed out even while clocks wait, and only then taken back. A first try passes
  // over counters that are expected to fail, unless a repeat would have had them, and handing out
  // the repeats is what shows which those are. The rest of such counters stand idle.
  @put_untried_first(edit round)
  round
}

// Gives the counters of the round's repeats to clocks that are still untried, even though they're
// expected to fail. The last repeats give way first, so the queue keeps its order.
fn Schedule.put_untried_first(edit self, edit round: List<Assignment>) {
  proved require share_no_counter(round) and every each in round { @can_record(each) }
  claim share_no_counter(round) and every each in round { @can_record(each) }
  claim terminates
  claim @plan == old @plan and @recorded == old @recorded and round.size == (old round).size
  claim every each in round { not each.job.is_repeat() or (old round).has(each) }
  claim @untried.is_empty() or every each in round { not each.job.is_repeat() }
  claim every clock: Text {
    if (old self).holds(clock, old round) { @holds(clock, round) }
  }

  // While a clock waits, no counter that a repeat gave up stands idle.
  claim @untried.is_empty() or every counter: Text {
    if has_work(counter, old round) { has_work(counter, round) }
  }

  while not @untried.is_empty() {
    decreases @untried.size
    invariant share_no_counter(round) and every each in round { @can_record(each) }
    invariant @plan == old @plan and @recorded == old @recorded and round.size == (old round).size
    invariant every each in round { not each.job.is_repeat() or (old round).has(each) }
    invariant every clock: Text {
      if (old self).holds(clock, old round) { @holds(clock, round) }
    }

    invariant @untried.is_empty() or every counter: Text {
      if has_work(counter, old round) { has_work(counter, round) }
    }

    at = round.find_last_where(each => each.job.is_repeat()) else return
    Assignment { job, team } = round.remove(at)
    @repeats.push_front(job)
    round.push(@first_try_on(team))
  }
}

// A triangle checks two clocks on three counters, so it's preferred to a loop of two counters.
fn Schedule.next_first_try(
  edit self,
  suspects: Suspects,
  standings: [Standing],
  busy: Set<Text>,
) -> Assignment? {
  proved require is_permutation(standings.map(standing => standing.counter), @plan.counters)
  claim @plan == old @plan and @recorded == old @recorded
  claim if result is some(assignment) { @can_record(assignment) }
  claim every clock: Text {
    if (old self).is_queued(clock) {
      @is_queued(clock) or (result is some(assignment) and assignment.has_clock(clock))
    }
  }

  claim if result is some(assignment) { are_free(assignment.team, busy) }
  claim if result is some(assignment) { not assignment.job.is_repeat() }
  claim @waiting() <= (old self).waiting() - if result is none { 0 } else { 1 }

  if @untried.is_empty() { return none }
  var team = sound_team(suspects, standings, busy, min(@untried.size + 1, triangle_size))
  if team.size < pair_size {
    // A team that's expected to fail is only chosen if the round would otherwise be empty.
    if not busy.is_empty() { return none }
    team = standings.first_items(pair_size).map(standing => standing.counter)
  }

  @first_try_on(team)
}

// Takes as many untried clocks as the team can measure. A last clock only needs two of its
// counters.
fn Schedule.first_try_on(edit self, team: [Text]) -> Assignment {
  proved require not @untried.is_empty()
  proved require 1 <= team.size <= triangle_size and team.all_distinct(counter => counter)

  var clocks: List<Text> = [@untried.pop_front() else never]
  if team.size == triangle_size and @untried.pop_front() is some(second) { clocks.push(second) }
  Assignment { team: team.first_items(clocks.size + 1), job: Job { clocks } }
}

// Returns up to `size` of the least suspected free counters, among which none is known to be at
// fault.
fn sound_team(suspects: Suspects, standings: [Standing], busy: Set<Text>, size: Int) -> Team {
  proved require size > 0 and standings.all_distinct(each => each.counter)
  claim result.size <= size and result.all_distinct(counter => counter) and are_free(result, busy)
  claim every counter in result {
    any standing in standings { standing.counter == counter }
  }

  var team: Team = []
  for standing in standings {
    if busy.has(standing.counter) { continue }
    team.push(standing.counter)
    if suspects.has_culprit(team) { _ = team.pop() }
    if team.size == size { break }
  }

  team
}

// A repeat waits for the counters that suit it best, and doesn't settle for those that are free.
fn Schedule.next_repeat(edit self, standings: [Standing], busy: Set<Text>) -> Assignment? {
  proved require is_permutation(standings.map(standing => standing.counter), @plan.counters)
  claim @plan == old @plan and @recorded == old @recorded
  claim if result is some(assignment) { @can_record(assignment) }
  claim every clock: Text {
    if (old self).is_queued(clock) {
      @is_queued(clock) or (result is some(assignment) and assignment.has_clock(clock))
    }
  }

  claim if result is some(assignment) { are_free(assignment.team, busy) }
  claim if result is some(assignment) and assignment.job.shuns_faulty(standings) {
    are_not_faulty(assignment.team, standings)
  }

  claim @waiting() <= (old self).waiting() - if result is none { 0 } else { 1 }

  job = try @repeats.first()
  ranked = job.best_counters(standings, busy)
  team = job.choose_team(ranked)
  proof next_team_keeps_variety(job.failed_teams, team, ranked, @plan.counters)
  if team.any(counter => busy.has(counter)) { return none }
  Assignment { job: try @repeats.pop_front(), team }
}

// What there is against giving a counter to a repeat. Each field outweighs all those below it.
data Drawbacks {
  keeps_failing_this_job: Bool,
  is_known_faulty: Bool,
  failures_in_this_job: Int,
  is_suspected: Bool,
  is_busy: Bool,
}

Drawbacks is Ordered

// Returns the counters that the job may take, with those that suit it best first.
fn Job.best_counters(self, standings: [Standing], busy: Set<Text>) -> List<Text> {
  proved require standings.all_distinct(each => each.counter)
  claim result.all_distinct(counter => counter)
  claim if @shuns_faulty(standings) {
    result.size >= pair_size and are_not_faulty(result, standings)
  } else {
    is_permutation(result, standings.map(standing => standing.counter))
  }

  claim if @repeat_number() >= sure_repeats { has_spared_first(result, @failed_teams) }

  var ranked = standings.sorted_by(each => Drawbacks {
    keeps_failing_this_job: @keeps_failing_on(each.counter),
    is_known_faulty: each.is_faulty,
    failures_in_this_job: @failures_on(each.counter),
    is_suspected: each.suspicion_count > 0,
    is_busy: busy.has(each.counter),
  })

  if @shuns_faulty(standings) { ranked.retain(each => not each.is_faulty) }
  ranked.map(standing => standing.counter)
}

// Whether the job leaves out the counters that are known to be faulty. Its sure repeats may take
// any, since rule 5 has to hold even if the wrong counters are blamed.
fn Job.shuns_faulty(self, standings: [Standing]) -> Bool {
  @repeat_number() > sure_repeats and standings.count(each => not each.is_faulty) >= pair_size
}

// Whether the counter was in each loop that the clock has had alone. This only counts from the last
// sure repeat on. It then outweighs the counter's standing, since a fault that comes and goes can
// clear itself in a good loop and leave sound counters blamed.
fn Job.keeps_failing_on(self, counter: Str) -> Bool {
  @repeat_number() >= sure_repeats
    and @failed_teams.all(team => team.size != pair_size or team.has(counter))
}

fn Job.failures_on(self, counter: Str) -> Int { @failed_teams.count(team => team.has(counter)) }

fn Job.has_failed_on_pair(self, first: Str, second: Str) -> Bool {
  @failed_teams.any(team => team.size == pair_size and team.has(first) and team.has(second))
}

// Takes the best counters, but no two that have failed as a team until every two in `ranked` have.
fn Job.choose_team(self, ranked: [Text]) -> Team {
  proved require ranked.all_distinct(counter => counter)
  require @clocks.size == 1 or ranked.size >= triangle_size
  claim result.size == min(@clocks.size + 1, ranked.size)
  claim result.all_distinct(counter => counter) and every counter in result { ranked.has(counter) }
  claim if @clocks.size == 1 and ranked.size > pair_size {
    is_best_new_pair(result, ranked, @failed_teams)
  }

  if @clocks.size == 2 { return ranked[..triangle_size] }
  for at, second in ranked {
    invariant every j in 0..at {
      every i in 0..j { not is_new_pair(ranked[i], ranked[j], @failed_teams) }
    }

    for first in ranked[..at] {
      if not @has_failed_on_pair(first, second) { return [first, second] }
    }
  }

  ranked.first_items(pair_size)
}

pub fn Schedule.record_round(edit self, round: [Assignment], trials: [Trial]) {
  require trials.size == round.size
  proved require every assignment in round { @can_record(assignment) }
  proved require every i, trial in trials {
    round[i].is_met_by(trial.measurements.map(each => each.leg))
  }

  claim @plan == old @plan and @recorded == old @recorded + trials
  claim every clock: Text {
    if (old self).accounts_for(clock) or any each in round { each.has_clock(clock) } {
      @accounts_for(clock)
    }
  }

  for i, trial in trials { @record(round[i], trial) }
}

// Takes note of how a loop went, and queues its repeats if they could do better.
fn Schedule.record(edit self, assignment: Assignment, trial: Trial) {
  proved require @can_record(assignment)
  proved require assignment.is_met_by(trial.measurements.map(each => each.leg))
  claim @plan == old @plan and @recorded == old @recorded + [trial]
  claim every other: Assignment {
    if (old self).can_record(other) { @can_record(other) }
  }

  claim every clock: Text {
    if (old self).accounts_for(clock) or assignment.has_clock(clock) { @accounts_for(clock) }
  }

  proof trial_bears_out_its_team(assignment, trial, @recorded, @plan)
  @recorded = proof_only(@recorded + [trial])
  verdict = @plan.verdict(trial)
  @suspects.record(trial, verdict)

  Assignment { job, team } = assignment
  is_best_possible = if team.size == 1 { trial.readings().size == 1 } else { verdict is :good(_) }
  if is_best_possible or job.repeat_number() >= @plan.max_repeats { return }

  // A bad loop is repeated whole if there are enough other counters. Otherwise, or if that fails
  // too, each clock goes on alone, which narrows down the fault.
  failed_teams = job.failed_teams + [team]
  has_spare_team = @plan.counters.size - team.size >= team.size
  if verdict is :bad(_) and not job.is_repeat() and has_spare_team {
    @repeats.push_back(Job { clocks: job.clocks, failed_teams })
  } else {
    for clock in job.clocks { @repeats.push_back(Job { clocks: [clock], failed_teams }) }
  }
}
