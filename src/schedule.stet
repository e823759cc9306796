// Decides which loops are measured in each round, and on which counters. Every clock has its first
// try before any repeat takes a counter from it, so a dead clock can't use up the others' time.
import ./loops { Trial, judge }
import ./measurement { Leg, Pair }
import ./plan { Plan }
import ./suspects { Standing, Suspects }

// The counters that measure one loop, in the order of its legs.
type Team = List<Text>

// A loop from the reference through one or two clocks, and the teams that it has failed on.
pub data Job { clocks: List<Text>, failed_teams: List<Team> = [] }

pub data Assignment { job: Job, team: Team }

pub type Schedule {
  plan: read Plan,
  untried: Deque<Text>,
  repeats: Deque<Job> = Deque(),
  suspects: Suspects = Suspects(),
}

// A team has a counter for each leg, except that a lab's only counter just measures the first.
pub fn Assignment.legs(self, reference: Str) -> List<Leg> {
  stops: List<Text> = [reference] + @job.clocks + [reference]
  List.filled_by(@team.size, i => Leg {
    counter: @team[i],
    pair: Pair { from: stops[i], to: stops[i + 1] },
  })
}

pub fn Schedule.new(plan: Plan) -> Schedule {
  var untried = Deque<Text>()
  for clock in plan.clocks { untried.push_back(clock) }
  Schedule { plan, untried }
}

// Returns loops that can all be measured at once, or none if the campaign is finished.
pub fn Schedule.next_round(edit self) -> List<Assignment> {
  standings = @suspects.rank(@plan.counters)
  var round = List<Assignment>(), busy = Set<Text>()
  while (@next_first_try(standings, busy) else @next_repeat(standings, busy)) is some(assignment) {
    for counter in assignment.team {
      if not busy.add(counter) { panic("a counter has two jobs in one round") }
    }

    round.push(assignment)
  }

  round
}

// A triangle checks two clocks on three counters, so it's preferred to a loop of two counters.
fn Schedule.next_first_try(edit self, standings: [Standing], busy: Set<Text>) -> Assignment? {
  if @untried.is_empty() { return none }
  var team = @sound_team(standings, busy, min(@untried.size + 1, 3))
  if team.size < 2 {
    // A team that's expected to fail is only used if the round would otherwise be empty.
    if not busy.is_empty() { return none }
    team = standings.first_items(2).map(standing => standing.counter)
  }

  clock_count = if team.size == 3 { 2 } else { 1 }
  clocks =
    List.filled_by(clock_count, _ => @untried.pop_front() else panic("the team is too large"))
  Assignment { job: Job { clocks }, team }
}

// Returns up to `size` of the least suspected free counters, among which none is known to be at
// fault.
fn Schedule.sound_team(self, standings: [Standing], busy: Set<Text>, size: Int) -> Team {
  var team: Team = []
  for standing in standings {
    if busy.has(standing.counter) { continue }
    team.push(standing.counter)
    if @suspects.has_culprit(team) { _ = team.pop() }
    if team.size == size { break }
  }

  team
}

// A repeat waits for the counters that suit it best, and doesn't settle for those that are free.
fn Schedule.next_repeat(edit self, standings: [Standing], busy: Set<Text>) -> Assignment? {
  job = try @repeats.first()
  ranked = standings.sorted_by(each => {
    (
      each.is_faulty,
      job.failures_on(each.counter),
      each.suspicion_count > 0,
      busy.has(each.counter),
    )
  })

  team = job.choose_team(ranked.map(standing => standing.counter))
  if team.any(counter => busy.has(counter)) { return none }
  Assignment { job: try @repeats.pop_front(), team }
}

fn Job.failures_on(self, counter: Str) -> Int { @failed_teams.count(team => team.has(counter)) }

// Takes the best counters, but no two that have failed as a team until every two have.
fn Job.choose_team(self, ranked: [Text]) -> Team {
  if @clocks.size == 2 { return ranked[..3] }
  for at, second in ranked {
    for first in ranked[..at] {
      if not @failed_teams.any(team => team.size == 2 and team.has(first) and team.has(second)) {
        return [first, second]
      }
    }
  }

  ranked.first_items(2)
}

// Takes note of how a loop went, and queues its repeats if they could do better.
pub fn Schedule.record(edit self, assignment: Assignment, trial: Trial) {
  verdict = judge(trial.readings(), @plan.reference, @plan.tolerance_ps)
  @suspects.record(trial, verdict)

  Assignment { job, team } = assignment
  is_best_possible = if team.size == 1 { trial.readings().size == 1 } else { verdict is :good(_) }
  if is_best_possible or job.failed_teams.size >= @plan.max_repeats { return }

  // A bad loop is repeated whole if there are enough other counters. Otherwise, or if that fails
  // too, each clock goes on alone, which narrows down the fault.
  failed_teams = job.failed_teams + [team]
  if verdict is :bad(_) and job.failed_teams.is_empty() and @plan.counters.size >= 2 * team.size {
    @repeats.push_back(Job { clocks: job.clocks, failed_teams })
  } else {
    for clock in job.clocks { @repeats.push_back(Job { clocks: [clock], failed_teams }) }
  }
}
