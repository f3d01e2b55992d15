// Lines a sequence up against the plan, to show where the two part.
import diff
import ../share/sequences { HoldNumber, Sequence }
import ./plan { Plan }

pub table StepKind | is_used: Bool {
  as_planned       | true
  added            | true   // The plan doesn't have this hold.
  reordered        | true   // The plan has it somewhere else.
  repeated         | true   // It's used more often than the plan says.
  skipped          | false  // It's required, and the climber got past it.
  left_out         | false  // The same, for a hold that isn't required.
  not_repeated     | false  // The plan comes back to it, and the climber didn't.
  not_reached      | false
}

pub data Step { hold: HoldNumber, kind: StepKind }

// Every hold that was used, in order, with the plan's unused holds where they would have come.
pub fn compare(plan: Plan, used: Sequence) -> List<Step> {
  steps = diff.items(plan.sequence, used).filter_map(change => match change {
    :same(_, at) => some(Step { hold: used[at], kind: :as_planned })
    :added(at) => some(Step { hold: used[at], kind: unplanned_kind(plan, used, used[at]) })
    :removed(at) => unused_step(plan, used, plan.sequence[at])
  })

  // A diff puts what's removed before what's added, but the climb ends before what wasn't reached.
  steps.sorted_by(step => step.kind == :not_reached)
}

// How many holds the climber took as planned before they departed, or none if they never did. The
// steps can't say, since they may line 1 3 2 up as if the 3 were in its place.
pub fn departs_after(plan: Plan, used: Sequence) -> Size? {
  shared = used.common_prefix(plan.sequence).size
  if shared < used.size { shared } else { none }
}

fn unplanned_kind(plan: Plan, used: Sequence, hold: HoldNumber) -> StepKind {
  if not plan.sequence.has(hold) { return :added }
  if uses(used, hold) > uses(plan.sequence, hold) { :repeated } else { :reordered }
}

// Returns none for a hold that was only taken out of order, since that's shown where it was used.
fn unused_step(plan: Plan, used: Sequence, hold: HoldNumber) -> Step? {
  if uses(used, hold) >= uses(plan.sequence, hold) { return none }
  if used.has(hold) { return Step { hold, kind: :not_repeated } }
  if not plan.is_left_out(hold, used) { return Step { hold, kind: :not_reached } }
  Step { hold, kind: if plan.required.has(hold) { :skipped } else { :left_out } }
}

fn uses(sequence: Sequence, hold: HoldNumber) -> Int { sequence.count(other => other == hold) }
