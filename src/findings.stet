// What a route's attempts show, in the form that its page draws.
import ../share/bypasses { Bypass, SeenBypass, Verdict }
import ../share/cards { ShownAttempt, ShownBypass, ShownMethod, Step }
import ../share/sequences { HoldNumber, Sequence }
import ./access { Log, Viewer }
import ./account
import ./departures
import ./plan { Plan }
import ./route { Attempt, Route, verdict_on }
import ./state { State }

pub data Findings {
  sequence: List<HoldNumber>,
  required: List<HoldNumber>,
  bypasses: List<ShownBypass>,
  unclimbed: List<Unclimbed>,
  other_methods: List<ShownMethod>,
  out_of_date: List<OldAttempt>,
}

// A bypass that's allowed, and has no attempt that counts. It gets no card, but a page that was
// showing it as one to fix keeps the card that it had.
pub data Unclimbed { seen: SeenBypass, answered_by: Text }

pub fn as_seen(route: Route, bypass: Bypass, verdict: Verdict?) -> SeenBypass {
  claim result.crossing == bypass.crossing and result.skipped == bypass.skipped
  claim result.verdict == verdict

  Bypass { crossing, skipped } = bypass
  SeenBypass { crossing, skipped, since: route.wall.settled_since(crossing), verdict }
}

// An attempt that no longer counts, because these of its holds have changed.
pub data OldAttempt { attempt: ShownAttempt, sequence: List<HoldNumber>, changed: List<HoldNumber> }

pub fn of(db: State, viewer: Viewer, log: Log) -> Findings {
  claim is_judged_by(result, log.route)

  // A method has only attempts that count, on its own sequence, and none of those is missing.
  claim every method in result.other_methods { has_its_attempts(method, log) }
  claim every card in result.bypasses {
    every method in card.methods { has_its_attempts(method, log) }
  }

  claim every _, attempt in log.attempts {
    if log.route.counts(attempt) {
      has_method(result.other_methods, attempt.sequence)
        or any card in result.bypasses { has_method(card.methods, attempt.sequence) }
    }
  }

  // Nothing that a tester does takes a bypass to fix off the page.
  claim every bypass: Bypass {
    if verdict_on(log.route, bypass) == :to_fix {
      any card in result.bypasses { card.seen.bypass() == bypass }
    }
  }

  // The other attempts are listed as out of date.
  claim every id, attempt in log.attempts {
    log.route.counts(attempt) != (any ended in result.out_of_date { ended.attempt.id == id })
  }

  (route, attempts) = (log.route, log.attempts.values())
  others = route.sequences(attempts).filter(sequence => not route.is_shortcut(sequence))
  listed = route.listed(attempts)
  Findings {
    sequence: route.plan.sequence,
    required: route.plan.holds().filter(hold => route.plan.required.has(hold)),
    bypasses: shown_bypasses(db, viewer, log, listed),
    unclimbed: unclimbed(db, route, listed),
    other_methods: shown_methods(db, viewer, log, others),
    out_of_date: old_attempts(db, viewer, log).reversed(),
  }
}

fn shown_bypasses(
  db: State,
  viewer: Viewer,
  log: Log,
  listed: Map<Bypass, List<Sequence>>,
) -> List<ShownBypass> {
  claim has_one_card_each(result)
  claim every card in result {
    listed.get(card.seen.bypass()) is some(methods) and shows(card, methods, log)
  }

  claim every bypass, _ in listed {
    any card in result { card.seen.bypass() == bypass }
  }

  standing = log.route.standing_answers()
  var cards = List<ShownBypass>()
  for bypass, methods in listed {
    invariant every other: Bypass {
      cards.count(card => card.seen.bypass() == other) <= if _rest.has(other) { 0 } else { 1 }
    }

    invariant every card in cards {
      listed.get(card.seen.bypass()) is some(own) and shows(card, own, log)
    }

    answer = standing.get(bypass)
    cards.push(ShownBypass {
      seen: as_seen(log.route, bypass, answer?.verdict),
      answered_by: answer.map(it => account.name_of(db, it.setter_id)),
      methods: shown_methods(db, viewer, log, methods),
    })
  }

  prove has_one_card_each(cards)
  cards.sorted_by(card => card.rank_as(card.seen.verdict))
}

fn unclimbed(db: State, route: Route, listed: Map<Bypass, List<Sequence>>) -> List<Unclimbed> {
  route.standing_answers()
    .filter((bypass, _) => not listed.has(bypass))
    .map((bypass, answer) => Unclimbed {
      seen: as_seen(route, bypass, answer.verdict),
      answered_by: account.name_of(db, answer.setter_id),
    })
}

// What got someone to the top comes first, and then what was climbed most often.
fn shown_methods(db: State, viewer: Viewer, log: Log, methods: [Sequence]) -> List<ShownMethod> {
  claim are_shown(result, methods, log)

  methods
    .map(sequence => shown_method(db, viewer, log, sequence))
    .sorted_by(method => (not method.is_topped, -method.attempts.size))
}

fn shown_method(db: State, viewer: Viewer, log: Log, sequence: Sequence) -> ShownMethod {
  claim result.sequence == sequence
  claim is_lined_up(result, log.route.plan) and has_its_attempts(result, log)

  route = log.route
  var attempts = List<ShownAttempt>()
  for id, attempt in log.attempts {
    if attempt.sequence == sequence and route.counts(attempt) {
      attempts.push(shown_attempt(db, viewer, id, attempt))
    }
  }

  ShownMethod {
    sequence,
    steps: departures.compare(route.plan, sequence),
    departs_after: departures.departs_after(route.plan, sequence),
    is_topped: route.plan.is_topped_by(sequence),
    attempts,
  }
}

fn old_attempts(db: State, viewer: Viewer, log: Log) -> List<OldAttempt> {
  claim every id, attempt in log.attempts {
    log.route.counts(attempt) != (any ended in result { ended.attempt.id == id })
  }

  var ended = List<OldAttempt>()
  for id, attempt in log.attempts {
    if log.route.counts(attempt) { continue }
    ended.push(OldAttempt {
      attempt: shown_attempt(db, viewer, id, attempt),
      sequence: attempt.sequence,
      changed: log.route.wall.changed_since(attempt.version, attempt.sequence),
    })
  }

  ended
}

pub fn shown_attempt(db: State, viewer: Viewer, id: Str, attempt: Attempt) -> ShownAttempt {
  ShownAttempt {
    id,
    tester: account.name_of(db, attempt.tester_id),
    comment: attempt.comment,
    at: attempt.at,
    is_mine: viewer.has_posted(attempt),
  }
}

// What's shown of each bypass and each other method comes from this route's plan and answers.
pub spec fn is_judged_by(found: Findings, route: Route) -> Bool {
  has_one_card_each(found.bypasses)
    and (every card in found.bypasses { is_card_of(card, route) })
    and (every it in found.unclimbed { it.seen.verdict == verdict_on(route, it.seen.bypass()) })
    and every method in found.other_methods {
      is_lined_up(method, route.plan) and not route.is_shortcut(method.sequence)
    }
}

// A card has only the methods of its own bypass, and that one's answer.
spec fn is_card_of(card: ShownBypass, route: Route) -> Bool {
  bypass = card.seen.bypass()
  card.seen == as_seen(route, bypass, verdict_on(route, bypass)) and every method in card.methods {
    is_lined_up(method, route.plan) and route.plan.bypass_of(method.sequence) == bypass
  }
}

spec fn has_one_card_each(cards: [ShownBypass]) -> Bool {
  every bypass: Bypass { cards.count(card => card.seen.bypass() == bypass) <= 1 }
}

// A card has just these methods, and its own bypass's answer.
spec fn shows(card: ShownBypass, methods: [Sequence], log: Log) -> Bool {
  bypass = card.seen.bypass()
  card.seen == as_seen(log.route, bypass, verdict_on(log.route, bypass))
    and are_shown(card.methods, methods, log)
}

spec fn are_shown(shown: [ShownMethod], methods: [Sequence], log: Log) -> Bool {
  (every sequence in methods { has_method(shown, sequence) }) and every method in shown {
    methods.has(method.sequence)
      and is_lined_up(method, log.route.plan)
      and has_its_attempts(method, log)
  }
}

spec fn is_lined_up(method: ShownMethod, plan: Plan) -> Bool {
  method.steps == departures.compare(plan, method.sequence)
    and method.departs_after == departures.departs_after(plan, method.sequence)
}

spec fn has_method(methods: [ShownMethod], sequence: Sequence) -> Bool {
  any method in methods { method.sequence == sequence }
}

spec fn has_its_attempts(method: ShownMethod, log: Log) -> Bool {
  every id: Text {
    (any shown in method.attempts { shown.id == id })
      == (log.attempts.get(id) is some(attempt)
        and attempt.sequence == method.sequence
        and log.route.counts(attempt))
  }
}
