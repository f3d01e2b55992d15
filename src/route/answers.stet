// Setters' answers: which bypass each applies to as the route changes, and giving a new one.
part of route

// What a setter decided about a bypass, on some version of the wall. It's saved once for each of
// the bypass's methods, since an edit may part them. `crossing` and `skipped` are as they were
// then.
pub data Answer {
  sequence: Sequence,
  version: Version,
  crossing: List<HoldNumber>,
  skipped: List<HoldNumber>,
  verdict: Verdict,
  setter_id: Text,
}

// ## Which answers apply

// The answer that each bypass has as the route is now. With none, a bypass is unanswered.
pub fn Route.standing_answers(self) -> Map<Bypass, Answer> {
  claim every bypass, answer in result { @answers.has(answer) and applies(self, answer, bypass) }
  claim every bypass: Bypass { result.get(bypass)?.verdict == verdict_on(self, bypass) }

  var standing = Map<Bypass, Answer>()
  for answer in @answers {
    bypass = @followed_by(answer) else continue
    wins = match answer.verdict {
      :to_fix => true
      :allowed => bypass.skipped.all(hold => answer.skipped.has(hold))
        and standing.get(bypass)?.verdict != :to_fix
    }

    if wins { standing[bypass] = answer }
  }

  standing
}

// Where answers that apply meet, a mark to fix wins.
pub spec fn verdict_on(route: Route, bypass: Bypass) -> Verdict? {
  if any answer in route.answers { answer.verdict == :to_fix and applies(route, answer, bypass) } {
    return :to_fix
  }

  if any answer in route.answers { applies(route, answer, bypass) } { :allowed } else { none }
}

// An allowance is only for the holds that were skipped when it was given.
spec fn applies(route: Route, answer: Answer, bypass: Bypass) -> Bool {
  has_followed(route, answer, bypass)
    and (answer.verdict == :to_fix or every hold in bypass.skipped { answer.skipped.has(hold) })
}

// The bypass that an answer has followed its method into. There's none if the answer has ended, or
// a hold in that bypass's crossing has changed since it was given.
fn Route.followed_by(self, answer: Answer) -> Bypass? {
  claim every bypass: Bypass { (result == bypass) == has_followed(self, answer, bypass) }

  if @has_ended(answer) { return none }
  bypass = try @plan.bypass_of(answer.sequence)
  if @wall.still_counts(answer.version, bypass.crossing) { bypass } else { none }
}

// The answer's method is in this bypass now. No hold has changed since it was given, in the
// crossing that it was for or in this one.
spec fn has_followed(route: Route, answer: Answer, bypass: Bypass) -> Bool {
  route.plan.bypass_of(answer.sequence) == bypass
    and route.wall.still_counts(answer.version, answer.crossing)
    and route.wall.still_counts(answer.version, bypass.crossing)
}

fn Route.has_ended(self, answer: Answer) -> Bool {
  not @wall.still_counts(answer.version, answer.crossing)
}

// Changing holds that are in neither its own crossing nor the bypass's leaves an answer applying.
pub proof fn other_moves_keep_the_answer(
  route: Route,
  later: Route,
  answer: Answer,
  bypass: Bypass,
) {
  require later.wall.continues(route.wall) and later.plan == route.plan
  require later.wall.still_counts(route.wall.version(), answer.crossing)
    and later.wall.still_counts(route.wall.version(), bypass.crossing)
  claim applies(later, answer, bypass) == applies(route, answer, bypass)
}

// Once a hold in its crossing has changed, no later change or edit brings an answer back.
pub proof fn answer_ends_for_good(route: Route, later: Route, answer: Answer, bypass: Bypass) {
  require later.wall.continues(route.wall)
    and not route.wall.still_counts(answer.version, answer.crossing)
  claim not applies(later, answer, bypass)
}

// A setter has allowed a method that now has this crossing to skip all of these holds, and no hold
// in the crossing has changed since.
pub spec fn is_allowed(route: Route, bypass: Bypass) -> Bool {
  changes = route.wall.changes
  any answer in route.answers {
    answer.verdict == :allowed
      and route.plan.bypass_of(answer.sequence)?.crossing == bypass.crossing
      and (every hold in bypass.skipped { answer.skipped.has(hold) })
      and every i in answer.version..changes.size { not bypass.crossing.has(changes[i].hold) }
  }
}

// The shortcuts that a setter has marked to fix. Withdrawing an attempt doesn't change the wall, so
// these don't depend on the attempts.
pub fn Route.to_fix(self) -> List<Sequence> {
  claim every sequence: Sequence { result.has(sequence) == awaits_fix(self, sequence) }
  claim has_no_repeats(result)

  marks = @answers.filter(answer => answer.verdict == :to_fix and @followed_by(answer) is not none)
  Set.of(marks.map(answer => answer.sequence)).keys()
}

// A mark to fix has followed this method into the bypass that it's in now.
spec fn awaits_fix(route: Route, sequence: Sequence) -> Bool {
  route.plan.bypass_of(sequence) is some(bypass) and any answer in route.answers {
    answer.sequence == sequence and answer.verdict == :to_fix and applies(route, answer, bypass)
  }
}

// ## Answering

// Answers a bypass for these of its methods, and for any that an earlier answer has followed there.
pub fn Route.with_answer(
  self,
  bypass: Bypass,
  methods: [Sequence],
  verdict: Verdict,
  setter_id: Str,
) -> Route {
  proved require not methods.is_empty()
    and every method in methods { @plan.bypass_of(method) == bypass }
  claim is_answered_with(self, result, bypass, verdict, setter_id)
  claim every method in methods {
    any answer in result.answers {
      answer.sequence == method and is_new_answer(self, answer, bypass, verdict, setter_id)
    }
  }

  earlier = @answers.filter(answer => @followed_by(answer) == bypass)
  answered = Set.of(methods + earlier.map(answer => answer.sequence))
  Bypass { crossing, skipped } = bypass
  given = answered.keys().map(sequence => Answer {
    sequence,
    version: @wall.version(),
    crossing,
    skipped,
    verdict,
    setter_id,
  })

  prove every answer in given { is_new_answer(self, answer, bypass, verdict, setter_id) }
  prove every sequence in answered {
    any answer in given { answer.sequence == sequence }
  }

  kept = @answers.filter(other => not answered.has(other.sequence))
  prove every answer in kept { not has_followed(self, answer, bypass) }
  now = Route { ..self, answers: kept + given }
  prove now.answers.size > 0 and applies(now, now.answers[now.answers.size - 1], bypass)
  prove every answer in now.answers {
    if applies(now, answer, bypass) { answer.verdict == verdict }
  }

  now
}

// The bypass has this verdict in `now`, in place of any answers that its methods had. The route is
// otherwise as it was.
pub spec fn is_answered_with(
  was: Route,
  now: Route,
  bypass: Bypass,
  verdict: Verdict,
  setter_id: Str,
) -> Bool {
  now == Route { ..was, answers: now.answers }
    and verdict_on(now, bypass) == verdict
    and (every answer in now.answers {
      is_new_answer(was, answer, bypass, verdict, setter_id)
        or (was.answers.has(answer) and not has_followed(was, answer, bypass))
    })
    and every answer in was.answers {
      now.answers.has(answer) or any later in now.answers {
        later.sequence == answer.sequence and is_new_answer(was, later, bypass, verdict, setter_id)
      }
    }
}

spec fn is_new_answer(
  route: Route,
  answer: Answer,
  bypass: Bypass,
  verdict: Verdict,
  setter_id: Str,
) -> Bool {
  route.plan.bypass_of(answer.sequence) == bypass
    and Bypass { crossing: answer.crossing, skipped: answer.skipped } == bypass
    and answer.version == route.wall.version()
    and answer.verdict == verdict
    and answer.setter_id == setter_id
}

// Whatever the plan and the wall are changed to, allowing one bypass never allows another that
// skips a further hold, or whose crossing has changed since. `without` is the same later route as
// it would be if the setter hadn't answered.
pub proof fn allowance_covers_no_other_hold(
  route: Route,
  bypass: Bypass,
  setter_id: Str,
  answered: Route,
  later: Route,
  without: Route,
  other: Bypass,
) {
  require is_answered_with(route, answered, bypass, :allowed, setter_id)
  require later.answers == answered.answers and without.answers == route.answers
  require without.plan == later.plan and without.wall == later.wall
  claim if verdict_on(without, other) is none and verdict_on(later, other) is not none {
    (every hold in other.skipped { bypass.skipped.has(hold) })
      and later.wall.still_counts(route.wall.version(), other.crossing)
  }
}
