// What a route's attempts show, in the form that its page draws.
import ../share/sequences { HoldNumber, Sequence }
import ./access { Log, Viewer }
import ./account
import ./departures { Step }
import ./plan { Bypass }
import ./route { Answer, Attempt, Route, Verdict }
import ./state { State }

pub data Findings {
  sequence: List<HoldNumber>,
  required: List<HoldNumber>,
  methods: List<ShownMethod>,
  out_of_date: List<OldAttempt>,
}

pub data ShownMethod {
  sequence: List<HoldNumber>,
  steps: List<Step>,
  departs_after: Size?,  // The number of holds, from the start, that were as planned.
  is_topped: Bool,
  attempts: List<ShownAttempt>,
  bypass: SeenBypass?,
  answered_by: Text?,
}

// All that a setter's answer depends on, which they pass back with it. A method that joins changes
// none of it. `since` is the version in which the crossing's holds took their places.
pub data SeenBypass {
  crossing: List<HoldNumber>,
  skipped: List<HoldNumber>,
  since: Size,
  verdict: Verdict?,
}

pub fn SeenBypass.new(route: Route, bypass: Bypass, answer: Answer?) -> SeenBypass {
  Bypass { crossing, skipped } = bypass
  SeenBypass {
    crossing,
    skipped,
    since: route.wall.settled_since(crossing),
    verdict: answer?.verdict,
  }
}

pub data ShownAttempt { key id: Text, tester: Text, comment: Text, at: Moment, is_mine: Bool }

// An attempt that no longer counts, because these of its holds have changed.
pub data OldAttempt { attempt: ShownAttempt, sequence: List<HoldNumber>, changed: List<HoldNumber> }

pub fn of(db: State, viewer: Viewer, log: Log) -> Findings {
  claim has_shortcuts_first(result.methods)
  claim every method in result.methods { is_judged_by(method, log.route) }

  // A method has only attempts that count, on its own sequence, and none of those is missing.
  claim every method in result.methods { has_its_attempts(method, log) }
  claim every _, attempt in log.attempts {
    if log.route.counts(attempt) {
      any method in result.methods { method.sequence == attempt.sequence }
    }
  }

  // Nothing that a tester does takes a bypass to fix off the page.
  claim every bypass, answer in log.route.standing_answers() {
    if answer.verdict == :to_fix {
      any method in result.methods { method.bypass == SeenBypass(log.route, bypass, answer) }
    }
  }

  // The other attempts are listed as out of date.
  claim every id, attempt in log.attempts {
    log.route.counts(attempt) != (any ended in result.out_of_date { ended.attempt.id == id })
  }

  (route, attempts) = (log.route, log.attempts.values())
  standing = route.standing_answers()
  listed = Set.of(route.sequences(attempts) + route.listed(attempts).values().flat_map(it => it))
  methods = listed.keys().map(sequence => shown_method(db, viewer, log, standing, sequence))
  Findings {
    sequence: route.plan.sequence,
    required: route.plan.holds().filter(hold => route.plan.required.has(hold)),
    methods: methods.sorted_by(prominence),
    out_of_date: old_attempts(db, viewer, log).reversed(),
  }
}

// Shortcuts come first, led by those that still need a setter. Then comes what got someone to the
// top, and then what was climbed most often.
fn prominence(method: ShownMethod) -> (Int, Bool, Int) {
  urgency = match method.bypass {
    some(SeenBypass { verdict: none, .. }) => 0
    some(SeenBypass { verdict: some(:to_fix), .. }) => 1
    some(_) => 2
    none => 3
  }

  (urgency, not method.is_topped, -method.attempts.size)
}

fn shown_method(
  db: State,
  viewer: Viewer,
  log: Log,
  standing: Map<Bypass, Answer>,
  sequence: Sequence,
) -> ShownMethod {
  claim result.sequence == sequence
  claim is_judged_by(result, log.route) and has_its_attempts(result, log)

  route = log.route
  var attempts = List<ShownAttempt>()
  for id, attempt in log.attempts {
    if attempt.sequence == sequence and route.counts(attempt) {
      attempts.push(shown_attempt(db, viewer, id, attempt))
    }
  }

  bypass = route.plan.bypass_of(sequence)
  answer = if bypass is some(taken) { standing.get(taken) } else { none }
  ShownMethod {
    sequence,
    steps: departures.compare(route.plan, sequence),
    departs_after: departures.departs_after(route.plan, sequence),
    is_topped: route.plan.is_topped_by(sequence),
    attempts,
    bypass: bypass.map(taken => SeenBypass(route, taken, answer)),
    answered_by: answer.map(it => account.name_of(db, it.setter_id)),
  }
}

fn old_attempts(db: State, viewer: Viewer, log: Log) -> List<OldAttempt> {
  claim every id, attempt in log.attempts {
    log.route.counts(attempt) != (any ended in result { ended.attempt.id == id })
  }

  var ended = List<OldAttempt>()
  for id, attempt in log.attempts {
    if log.route.counts(attempt) { continue }
    ended.push(OldAttempt {
      attempt: shown_attempt(db, viewer, id, attempt),
      sequence: attempt.sequence,
      changed: log.route.wall.changed_since(attempt.version, attempt.sequence),
    })
  }

  ended
}

pub fn shown_attempt(db: State, viewer: Viewer, id: Str, attempt: Attempt) -> ShownAttempt {
  ShownAttempt {
    id,
    tester: account.name_of(db, attempt.tester_id),
    comment: attempt.comment,
    at: attempt.at,
    is_mine: viewer.has_posted(attempt),
  }
}

pub spec fn has_shortcuts_first(methods: [ShownMethod]) -> Bool {
  every later in 0..methods.size {
    every earlier in 0..later {
      methods[later].bypass is none or methods[earlier].bypass is not none
    }
  }
}

// What's shown of a method comes from this route's plan and answers.
pub spec fn is_judged_by(method: ShownMethod, route: Route) -> Bool {
  sequence = Sequence.of(method.sequence) else return false
  method.steps == departures.compare(route.plan, sequence)
    and method.departs_after == departures.departs_after(route.plan, sequence)
    and method.bypass == route.plan.bypass_of(sequence)
      .map(it => SeenBypass(route, it, route.standing_answers().get(it)))
}

spec fn has_its_attempts(method: ShownMethod, log: Log) -> Bool {
  every id: Text {
    (any shown in method.attempts { shown.id == id })
      == (log.attempts.get(id) is some(attempt)
        and attempt.sequence == method.sequence
        and log.route.counts(attempt))
  }
}
