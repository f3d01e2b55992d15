// What a route's attempts show, in the form that its page draws.
import ../share/sequences { HoldNumber }
import ./access { Log, Viewer }
import ./account
import ./departures { Step }
import ./route { Attempt }
import ./state { State }

pub data Findings {
  sequence: List<HoldNumber>,
  required: List<HoldNumber>,
  methods: List<ShownMethod>,
  out_of_date: List<OldAttempt>,
  own_version: Size?,  // The newest wall that the viewer has posted an attempt on.
}

// A method is a shortcut if `skipped` isn't empty.
pub data ShownMethod {
  sequence: List<HoldNumber>,
  steps: List<Step>,
  skipped: List<HoldNumber>,
  is_topped: Bool,
  attempts: List<ShownAttempt>,
}

pub data ShownAttempt { key id: Text, tester: Text, comment: Text, at: Moment, is_mine: Bool }

// An attempt that no longer counts, because these of its holds have changed.
pub data OldAttempt { attempt: ShownAttempt, sequence: List<HoldNumber>, changed: List<HoldNumber> }

pub fn of(db: State, viewer: Viewer, log: Log) -> Findings {
  Log { route, attempts } = log
  var counted = Map<List<HoldNumber>, List<ShownAttempt>>(), out_of_date = List<OldAttempt>()
  for id, attempt in attempts {
    shown = shown_attempt(db, viewer, id, attempt)
    if route.counts(attempt) {
      counted.get_or_insert(attempt.sequence, []).push(shown)
    } else {
      changed = route.wall.changed_since(attempt.version, attempt.sequence)
      out_of_date.push(OldAttempt { attempt: shown, sequence: attempt.sequence, changed })
    }
  }

  methods = route.sequences(attempts.values()).map(sequence => ShownMethod {
    sequence,
    steps: departures.compare(route.plan, sequence),
    skipped: route.plan.skipped(sequence),
    is_topped: route.plan.is_topped_by(sequence),
    attempts: counted.get(sequence) else panic("each method has an attempt that counts"),
  })

  Findings {
    sequence: route.plan.sequence,
    required: route.plan.holds().filter(hold => route.plan.required.has(hold)),
    methods: methods.sorted_by(prominence),
    out_of_date: out_of_date.reversed(),
    own_version: attempts.values().filter(it => viewer.has_posted(it)).map(it => it.version).max(),
  }
}

// Shortcuts come first, then what got someone to the top, and then what was climbed most often.
fn prominence(method: ShownMethod) -> (Bool, Bool, Int) {
  (method.skipped.is_empty(), not method.is_topped, -method.attempts.size)
}

fn shown_attempt(db: State, viewer: Viewer, id: Str, attempt: Attempt) -> ShownAttempt {
  ShownAttempt {
    id,
    tester: account.name_of(db, attempt.tester_id),
    comment: attempt.comment,
    at: attempt.at,
    is_mine: viewer.has_posted(attempt),
  }
}
