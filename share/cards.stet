// What the cards on a route's page show, and how they rank. The server and the page both sort them.
import ./bypasses { SeenBypass, Verdict }
import ./sequences { HoldNumber, Sequence }

pub data ShownBypass { seen: SeenBypass, answered_by: Text?, methods: List<ShownMethod> }

pub data ShownMethod {
  sequence: Sequence,
  steps: List<Step>,
  departs_after: Size?,  // The number of holds, from the start, that were as planned.
  is_topped: Bool,
  attempts: List<ShownAttempt>,
}

pub data ShownAttempt { key id: Text, tester: Text, comment: Text, at: Moment, is_mine: Bool }

pub table StepKind | is_used: Bool {
  as_planned       | true
  added            | true   // The plan doesn't have this hold.
  reordered        | true   // The plan has it somewhere else.
  repeated         | true   // It's used more often than the plan says.
  skipped          | false  // It's required, and the climber got past it.
  left_out         | false  // The same, for a hold that isn't required.
  not_repeated     | false  // The plan comes back to it, and the climber didn't.
  not_reached      | false
}

pub data Step { hold: HoldNumber, kind: StepKind }

pub fn ShownBypass.attempt_count(self) -> Int { @methods.sum(method => method.attempts.size) }

// The method of its earliest attempt, or its first method if it has no attempts.
pub fn ShownBypass.earliest_method(self) -> read ShownMethod {
  @methods.min_by(method => method.earliest_id()) else panic("a card has a method")
}

// A later attempt has a greater id. This is "" if there are none.
pub fn ShownMethod.earliest_id(self) -> Text { @attempts.first()?.id else "" }

// The methods of these bypasses, and then the others, as a route's page lists them.
pub fn all_methods(bypasses: [ShownBypass], others: [ShownMethod]) -> List<ShownMethod> {
  bypasses.flat_map(card => card.methods) + others
}

// The card with the lowest rank comes first.
pub type Rank = (Int, Bool, Int)

// Its rank if it had this verdict. Those that still need a setter come first, then those that
// someone topped, and then the most climbed.
pub fn ShownBypass.rank_as(self, verdict: Verdict?) -> Rank {
  urgency = match verdict {
    none => 0
    some(:to_fix) => 1
    some(:allowed) => 2
  }

  (urgency, not @methods.any(method => method.is_topped), -@attempt_count())
}
