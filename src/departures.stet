// Lines a sequence up against the plan, to show where the two part.
import diff
import ../share/cards { Step, StepKind }
import ../share/sequences { HoldNumber, Sequence }
import ./plan { Plan, got_past }

// Every hold that was used, in order, with the plan's unused holds where they would have come.
pub fn compare(plan: Plan, used: Sequence) -> List<Step> {
  claim climb_in(result) == used
  claim every step in result { is_true_of(step, plan, used) }

  // The holds that are drawn as skipped are exactly those that the shortcut's alert names.
  claim every hold: HoldNumber {
    result.has(Step { hold, kind: :skipped }) == plan.skipped(used).has(hold)
  }

  // None of the plan's holds is missing from the drawing.
  claim every hold in plan.sequence {
    any step in result { step.hold == hold }
  }

  steps = line_up(plan, used)
  prove every hold in plan.sequence {
    any step in steps { step.hold == hold }
  }

  prove every hold in plan.skipped(used) { steps.has(Step { hold, kind: :skipped }) }
  with_unreached_last(steps)
}

// The climb ends before what wasn't reached.
fn with_unreached_last(steps: [Step]) -> List<Step> {
  claim climb_in(result) == climb_in(steps)
  claim every step: Step { result.has(step) == steps.has(step) }

  var reached = List<Step>(), unreached = List<Step>()
  for step in steps {
    if step.kind == :not_reached { unreached.push(step) } else { reached.push(step) }
  }

  reached + unreached
}

fn line_up(plan: Plan, used: Sequence) -> List<Step> {
  claim accounts_for(result, plan, used, plan.sequence, used)

  planned = plan.sequence
  var steps = List<Step>(), in_plan: Size = 0, in_climb: Size = 0
  for change in diff.items(planned, used) {
    invariant in_plan <= planned.size and in_climb <= used.size
    invariant accounts_for(steps, plan, used, planned[..in_plan], used[..in_climb])

    // The diff isn't proved, so it only proposes which holds line up.
    :same(at, used_at) = change else continue
    if at < in_plan or used_at < in_climb { continue }
    hold = used.get(used_at) else continue
    if planned.get(at) != hold { continue }

    steps.append(detour(plan, used, planned[in_plan..at], used[in_climb..used_at]))
    steps.push(Step { hold, kind: :as_planned })
    in_plan = at + 1
    in_climb = used_at + 1
  }

  steps.append(detour(plan, used, planned[in_plan..], used[in_climb..]))
  steps
}

// The steps for a stretch in which the climber took `taken`, where the plan has `passed`.
fn detour(plan: Plan, used: Sequence, passed: [HoldNumber], taken: [HoldNumber]) -> List<Step> {
  proved require every hold in passed { plan.sequence.has(hold) }
  proved require every hold in taken { used.has(hold) }
  claim accounts_for(result, plan, used, passed, taken)

  passed.filter_map(hold => unused_step(plan, used, hold))
    + taken.map(hold => Step { hold, kind: unplanned_kind(plan, used, hold) })
}

// How many holds the climber took as planned before they departed, or none if they never did. The
// steps can't say, since they may line 1 3 2 up as if the 3 were in its place.
pub fn departs_after(plan: Plan, used: Sequence) -> Size? {
  claim (result is none) == plan.sequence.starts_with(used)
  claim if result is some(count) {
    count < used.size
      and plan.sequence.starts_with(used[..count])
      and plan.sequence.get(count) != used[count]
  }

  shared = used.common_prefix(plan.sequence).size
  if shared < used.size { shared } else { none }
}

fn unplanned_kind(plan: Plan, used: Sequence, hold: HoldNumber) -> StepKind {
  if not plan.sequence.has(hold) { return :added }
  if uses(used, hold) > uses(plan.sequence, hold) { :repeated } else { :reordered }
}

// Returns none for a hold that was only taken out of order, since that's shown where it was used.
fn unused_step(plan: Plan, used: Sequence, hold: HoldNumber) -> Step? {
  if uses(used, hold) >= uses(plan.sequence, hold) { return none }
  if used.has(hold) { return Step { hold, kind: :not_repeated } }
  if not plan.is_left_out(hold, used) { return Step { hold, kind: :not_reached } }
  Step { hold, kind: if plan.required.has(hold) { :skipped } else { :left_out } }
}

fn uses(sequence: Sequence, hold: HoldNumber) -> Int { sequence.count(other => other == hold) }

spec fn climb_in(steps: [Step]) -> [HoldNumber] {
  steps.filter(step => step.kind.is_used).map(step => step.hold)
}

// These steps are right for a stretch of the plan, `passed`, and one of the climb, `taken`.
spec fn accounts_for(
  steps: [Step],
  plan: Plan,
  used: Sequence,
  passed: [HoldNumber],
  taken: [HoldNumber],
) -> Bool {
  climb_in(steps) == taken
    and (every step in steps { is_true_of(step, plan, used) })
    and every hold in passed {
      used.has(hold) or any step in steps { step.hold == hold }
    }
}

// What each mark tells a setter.
spec fn is_true_of(step: Step, plan: Plan, used: Sequence) -> Bool {
  hold = step.hold
  (planned, climbed) = (plan.sequence.count(it => it == hold), used.count(it => it == hold))
  is_missed = plan.sequence.has(hold) and not used.has(hold)
  match step.kind {
    :as_planned => used.has(hold) and plan.sequence.has(hold)
    :added => used.has(hold) and not plan.sequence.has(hold)
    :reordered => used.has(hold) and climbed <= planned
    :repeated => plan.sequence.has(hold) and climbed > planned
    :not_repeated => used.has(hold) and climbed < planned
    :skipped => is_missed and got_past(plan, used, hold) and plan.required.has(hold)
    :left_out => is_missed and got_past(plan, used, hold) and not plan.required.has(hold)
    :not_reached => is_missed and not got_past(plan, used, hold)
  }
}
