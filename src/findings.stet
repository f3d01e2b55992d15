// What a route's attempts show, in the form that its page draws.
import ../share/sequences { HoldNumber, Sequence }
import ./access { Log, Viewer }
import ./account
import ./departures { Step }
import ./route { Attempt, Route, Verdict }
import ./state { State }

pub data Findings {
  sequence: List<HoldNumber>,
  required: List<HoldNumber>,
  methods: List<ShownMethod>,
  out_of_date: List<OldAttempt>,
}

pub data ShownMethod {
  sequence: List<HoldNumber>,
  steps: List<Step>,
  departs_after: Size?,  // The number of holds, from the start, that were as planned.
  is_topped: Bool,
  attempts: List<ShownAttempt>,
  shortcut: Shortcut?,
  answered_by: Text?,
}

// All that a setter's answer depends on, which they pass back with it. A repeat changes none of it.
pub data Shortcut { sequence: Sequence, since: Size, skipped: List<HoldNumber>, verdict: Verdict? }

pub fn Shortcut.new(route: Route, sequence: Sequence) -> Shortcut {
  method = route.method_of(sequence)
  skipped = route.plan.skipped(sequence)
  Shortcut { sequence, since: method.since, skipped, verdict: route.answer_to(method)?.verdict }
}

pub data ShownAttempt { key id: Text, tester: Text, comment: Text, at: Moment, is_mine: Bool }

// An attempt that no longer counts, because these of its holds have changed.
pub data OldAttempt { attempt: ShownAttempt, sequence: List<HoldNumber>, changed: List<HoldNumber> }

pub fn of(db: State, viewer: Viewer, log: Log) -> Findings {
  (route, attempts) = (log.route, log.attempts.values())
  methods = route.sequences(attempts).map(sequence => shown_method(db, viewer, log, sequence))
  Findings {
    sequence: route.plan.sequence,
    required: route.plan.holds().filter(hold => route.plan.required.has(hold)),
    methods: methods.sorted_by(prominence),
    out_of_date: old_attempts(db, viewer, log).reversed(),
  }
}

// Shortcuts come first, led by those that still need a setter. Then comes what got someone to the
// top, and then what was climbed most often.
fn prominence(method: ShownMethod) -> (Int, Bool, Int) {
  urgency = match method.shortcut {
    some(Shortcut { verdict: none, .. }) => 0
    some(Shortcut { verdict: some(:to_fix), .. }) => 1
    some(_) => 2
    none => 3
  }

  (urgency, not method.is_topped, -method.attempts.size)
}

pub fn shown_method(db: State, viewer: Viewer, log: Log, sequence: Sequence) -> ShownMethod {
  route = log.route
  var attempts = List<ShownAttempt>()
  for id, attempt in log.attempts {
    if attempt.sequence == sequence and route.counts(attempt) {
      attempts.push(shown_attempt(db, viewer, id, attempt))
    }
  }

  ShownMethod {
    sequence,
    steps: departures.compare(route.plan, sequence),
    departs_after: departures.departs_after(route.plan, sequence),
    is_topped: route.plan.is_topped_by(sequence),
    attempts,
    shortcut: if route.is_shortcut(sequence) { Shortcut(route, sequence) } else { none },
    answered_by: route.answer_to(route.method_of(sequence))
      .map(it => account.name_of(db, it.setter_id)),
  }
}

fn old_attempts(db: State, viewer: Viewer, log: Log) -> List<OldAttempt> {
  var ended = List<OldAttempt>()
  for id, attempt in log.attempts {
    if log.route.counts(attempt) { continue }
    ended.push(OldAttempt {
      attempt: shown_attempt(db, viewer, id, attempt),
      sequence: attempt.sequence,
      changed: log.route.wall.changed_since(attempt.version, attempt.sequence),
    })
  }

  ended
}

fn shown_attempt(db: State, viewer: Viewer, id: Str, attempt: Attempt) -> ShownAttempt {
  ShownAttempt {
    id,
    tester: account.name_of(db, attempt.tester_id),
    comment: attempt.comment,
    at: attempt.at,
    is_mine: viewer.has_posted(attempt),
  }
}
