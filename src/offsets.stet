// Works out a clock's offset from the reference, and how far it can be trusted.
import ./doubt { counters_of_loops, was_in_bad_loop }
import ./last_resort
import ./loops { Tolerance, Trial, exact_sum, judge, leads }
import ./measurement { Reading }
import ./plan { Plan }
import ./routes {
  Route, beats, best_route, exact_offset, is_end_of, is_from, joins, measured_routes, was_measured,
}

part proofs/offsets

pub type Offset =
  | cross_checked(route: Route, second_route: Route)
  | unchecked(route: Route)
  | last_resort(route: Route)  // unchecked too, for a clock whose routes disagree
  | unavailable(reason: Reason)

pub table Reason      | message: Str {
  not_reached         | "the campaign ended first"
  no_usable_route     | "no usable route"
  routes_disagree     | "the routes disagree"
  counter_in_doubt    | "its routes use a counter in doubt"
  no_counter_passed   | "no counter passed its zeroing"
  no_reference_signal | "the reference gave no signal"
}

// The spec's rule for calling an offset cross-checked.
pub spec fn confirm(
  one: Route,
  other: Route,
  reference: Str,
  clock: Str,
  tolerance_ps: Int,
) -> Bool {
  joins(one, reference, clock)
    and joins(other, reference, clock)
    and -tolerance_ps <= exact_offset(one) - exact_offset(other) <= tolerance_ps
    and every a in one.readings {
      every b in other.readings { a.leg.counter != b.leg.counter and a.interval == b.interval }
    }
}

spec fn is_disputed(route: Route, trials: [Trial], plan: Plan) -> Bool {
  any reading in route.readings { was_in_bad_loop(reading.leg.counter, trials, plan) }
}

spec fn has_good_loop(trials: [Trial], plan: Plan, clock: Str) -> Bool {
  any trial in trials {
    readings = trial.readings()
    plan.verdict(trial) is :good(_)
      and any i in 1..readings.size { readings[i].leg.pair.from == clock }
  }
}

// Whether the clock has had a bad loop and no good one, and has no route that avoids the counters
// of its bad loops.
spec fn routes_disagree(trials: [Trial], plan: Plan, clock: Str) -> Bool {
  any trial in trials { plan.verdict(trial) is :bad(_) }
    and not has_good_loop(trials, plan, clock)
    and every route: Route {
      if was_measured(route, trials, plan.reference, clock) { is_disputed(route, trials, plan) }
    }
}

// What each status promises, given the trials that the clock took part in and the counters in
// doubt. An offset rests on those trials' readings, and a clock never gets a worse status than they
// allow.
pub spec fn is_justified(
  offset: Offset,
  trials: [Trial],
  in_doubt: Set<Text>,
  plan: Plan,
  clock: Str,
) -> Bool {
  match offset {
    :cross_checked(one, other) => confirm(one, other, plan.reference, clock, plan.tolerance_ps)
      and any trial in trials { is_from(one, trial) and is_from(other, trial) }
    :unchecked(route) => not has_good_loop(trials, plan, clock)
      and was_measured(route, trials, plan.reference, clock)
      and not is_disputed(route, trials, plan)
      and not route.uses_any(in_doubt)
      and every other: Route {
        if was_measured(other, trials, plan.reference, clock) and beats(other, route, trials) {
          is_disputed(other, trials, plan) or other.uses_any(in_doubt)
        }
      }
    :last_resort(route) => routes_disagree(trials, plan, clock)
      and last_resort.is_permitted(route, trials, in_doubt, plan, clock)
    :unavailable(reason) => not has_good_loop(trials, plan, clock)
      and every route: Route {
        if was_measured(route, trials, plan.reference, clock) {
          is_disputed(route, trials, plan) or route.uses_any(in_doubt)
        }
      }
      and (reason is :counter_in_doubt) == any route: Route {
        was_measured(route, trials, plan.reference, clock) and not is_disputed(route, trials, plan)
      }
  }
}

// Cuts a good loop at the clock, which leaves two routes. The shorter has less noise, so it comes
// first, and gives the offset.
fn cross_check(
  round: Int,
  readings: [Reading],
  reference: Str,
  clock: Str,
  tolerance_ps: Tolerance,
) -> (Route, Route)? {
  claim if result is some((one, other)) { confirm(one, other, reference, clock, tolerance_ps) }
  claim if result is some((one, other)) {
    one.round == round
      and is_end_of(one, readings)
      and other.round == round
      and is_end_of(other, readings)
  }

  claim (result is not none)
    == (judge(readings, reference, tolerance_ps) is :good(_)
      and any i in 1..readings.size { readings[i].leg.pair.from == clock })

  if judge(readings, reference, tolerance_ps) is not :good(_) { return none }
  cut = 1 + try readings[1..].find_where(reading => reading.leg.pair.from == clock)
  outward = Route { round, direction: :outward, readings: readings[..cut] }
  homeward = Route { round, direction: :homeward, readings: readings[cut..] }
  if cut <= readings.size - cut { (outward, homeward) } else { (homeward, outward) }
}

fn first_cross_check(trials: [Trial], plan: Plan, clock: Str) -> (Route, Route)? {
  for trial in trials {
    checked = cross_check(trial.round, trial.readings(), plan.reference, clock, plan.tolerance_ps)
    if checked is not none { return checked }
  }

  none
}

// `trials` are the ones that the clock took part in, while `in_doubt` comes from the whole
// campaign.
pub fn assess(trials: [Trial], in_doubt: Set<Text>, plan: Plan, clock: Str) -> Offset {
  claim is_justified(result, trials, in_doubt, plan, clock)

  // A clock that was in a good loop is never denied its status.
  claim every trial in trials {
    if cross_check(trial.round, trial.readings(), plan.reference, clock, plan.tolerance_ps)
        is not none {
      result is :cross_checked(_, _)
    }
  }

  // If the plan asks, a clock whose routes disagree gets its last resort whenever it has one.
  spec median = last_resort.median_route(trials, in_doubt, plan.reference, clock)
  claim match result {
    :last_resort(route) => median == route
    :unavailable(:routes_disagree) => not plan.last_resort or median is none
    else => true
  }

  // The reason that's given for an unavailable clock is the true one. `is_justified` says when
  // that's a counter in doubt.
  claim if result is :unavailable(reason) and reason is not :counter_in_doubt {
    reason
      == if every trial in trials { trial.was_interrupted() } {
        :not_reached
      } else if any trial in trials { plan.verdict(trial) is :bad(_) } {
        :routes_disagree
      } else {
        :no_usable_route
      }
  }

  if first_cross_check(trials, plan, clock) is some((one, other)) {
    return :cross_checked(one, other)
  }

  // Any counter of a bad loop may be the faulty one, so none of them is believed without a check.
  disputed = counters_of_loops(:bad, trials, plan)
  undisputed =
    measured_routes(trials, plan.reference, clock).filter(route => not route.uses_any(disputed))
  allowed = undisputed.filter(route => not route.uses_any(in_doubt))
  if best_route(allowed, trials) is some(best) { return :unchecked(best) }

  if not undisputed.is_empty() { return :unavailable(:counter_in_doubt) }
  if trials.all(trial => trial.was_interrupted()) { return :unavailable(:not_reached) }
  if disputed.is_empty() { return :unavailable(:no_usable_route) }
  if last_resort.route_for(trials, in_doubt, plan, clock) is some(route) {
    return :last_resort(route)
  }

  :unavailable(:routes_disagree)
}
