// A route, and what its attempts come to: methods, bypasses and alerts. None of those is saved, so
// they can't disagree with the wall or the plan, whatever order the changes arrive in.
import codec
import sha256
import server/store
import ../share/bypasses { Bypass, Verdict }
import ../share/colors { Color }
import ../share/sequences { HoldNumber, Sequence }
import ./plan { Plan, got_past, has_no_repeats }
import ./wall { Note, Version, Wall }

part route/alert_ids

pub type RouteName = Text
  where not it.is_blank() and it.char_count() <= 60, "Enter a name of up to 60 characters."

pub type Grade = Text where it.char_count() <= 12, "Keep the grade to 12 characters."

pub data Route {
  name: RouteName,
  grade: Grade,
  color: Color,
  setter_id: Text,
  wall: Wall,
  plan: Plan,
  answers: List<Answer> = [],  // The latest is last.

  // How often an edit has given each bypass's alert a new id (route/alert_ids.stet). It only tells
  // alerts apart, and has no say in whether there is one.
  renewals: Map<Text, Int> = Map(),
} where wall.first_missing(wall.version(), plan.sequence) is none

// `version` is the wall that the tester climbed, which may be older than the one they posted to.
pub data Attempt {
  tester_id: Text,
  sequence: Sequence,
  version: Version,
  comment: Note,
  at: Moment,
}

// What a setter decided about a bypass, on some version of the wall. It's saved once for each of
// the bypass's methods, since an edit may part them. `crossing` and `skipped` are as they were
// then.
pub data Answer {
  sequence: Sequence,
  version: Version,
  crossing: List<HoldNumber>,
  skipped: List<HoldNumber>,
  verdict: Verdict,
  setter_id: Text,
}

pub fn Route.counts(self, attempt: Attempt) -> Bool {
  @wall.still_counts(attempt.version, attempt.sequence)
}

// The different sequences among the attempts that count, in the order that they were found.
pub fn Route.sequences(self, attempts: [Attempt]) -> List<Sequence> {
  claim every sequence: Sequence { result.has(sequence) == is_known(self, attempts, sequence) }
  claim has_no_repeats(result)

  var found = List<Sequence>()
  for attempt in attempts {
    if @counts(attempt) and not found.has(attempt.sequence) { found.push(attempt.sequence) }
  }

  found
}

pub fn Route.is_shortcut(self, sequence: Sequence) -> Bool {
  claim result
    == (any hold in @plan.required { not sequence.has(hold) and got_past(@plan, sequence, hold) })

  not @plan.skipped(sequence).is_empty()
}

// ## Answers

fn Route.has_ended(self, answer: Answer) -> Bool {
  not @wall.still_counts(answer.version, answer.crossing)
}

// The bypass that an answer has followed its method into. There's none if the answer has ended, or
// a hold in that bypass's crossing has changed since it was given.
fn Route.followed_by(self, answer: Answer) -> Bypass? {
  claim every bypass: Bypass { (result == bypass) == has_followed(self, answer, bypass) }

  if @has_ended(answer) { return none }
  bypass = try @plan.bypass_of(answer.sequence)
  if @wall.still_counts(answer.version, bypass.crossing) { bypass } else { none }
}

// The answer that each bypass has as the route is now. With none, a bypass is unanswered.
pub fn Route.standing_answers(self) -> Map<Bypass, Answer> {
  claim every bypass, answer in result { @answers.has(answer) and applies(self, answer, bypass) }
  claim every bypass: Bypass { result.get(bypass)?.verdict == verdict_on(self, bypass) }

  var standing = Map<Bypass, Answer>()
  for answer in @answers {
    bypass = @followed_by(answer) else continue
    wins = match answer.verdict {
      :to_fix => true
      :allowed => bypass.skipped.all(hold => answer.skipped.has(hold))
        and standing.get(bypass)?.verdict != :to_fix
    }

    if wins { standing[bypass] = answer }
  }

  standing
}

// Answers a bypass for these of its methods, and for any that an earlier answer has followed there.
pub fn Route.with_answer(
  self,
  bypass: Bypass,
  methods: [Sequence],
  verdict: Verdict,
  setter_id: Str,
) -> Route {
  proved require not methods.is_empty()
    and every method in methods { @plan.bypass_of(method) == bypass }
  claim is_answered_with(self, result, bypass, verdict, setter_id)
  claim every method in methods {
    any answer in result.answers {
      answer.sequence == method and is_new_answer(self, answer, bypass, verdict, setter_id)
    }
  }

  earlier = @answers.filter(answer => @followed_by(answer) == bypass)
  answered = Set.of(methods + earlier.map(answer => answer.sequence))
  Bypass { crossing, skipped } = bypass
  given = answered.keys().map(sequence => Answer {
    sequence,
    version: @wall.version(),
    crossing,
    skipped,
    verdict,
    setter_id,
  })

  prove every answer in given { is_new_answer(self, answer, bypass, verdict, setter_id) }
  prove every sequence in answered {
    any answer in given { answer.sequence == sequence }
  }

  kept = @answers.filter(other => not answered.has(other.sequence))
  prove every answer in kept { not has_followed(self, answer, bypass) }
  now = Route { ..self, answers: kept + given }
  prove now.answers.size > 0 and applies(now, now.answers[now.answers.size - 1], bypass)
  prove every answer in now.answers {
    if applies(now, answer, bypass) { answer.verdict == verdict }
  }

  now
}

// The shortcuts that a setter has marked to fix. Withdrawing an attempt doesn't change the wall, so
// these don't depend on the attempts.
pub fn Route.to_fix(self) -> List<Sequence> {
  claim every sequence: Sequence { result.has(sequence) == awaits_fix(self, sequence) }
  claim has_no_repeats(result)

  marks = @answers.filter(answer => answer.verdict == :to_fix and @followed_by(answer) is not none)
  Set.of(marks.map(answer => answer.sequence)).keys()
}

// ## Bypasses and their alerts

// The bypasses that the route's page lists, each with its methods. One to fix that has no attempt
// left has the methods that were marked.
pub fn Route.listed(self, attempts: [Attempt]) -> Map<Bypass, List<Sequence>> {
  claim every bypass, methods in result {
    not methods.is_empty() and every method in methods {
      @plan.bypass_of(method) == bypass
        and (is_known(self, attempts, method) or awaits_fix(self, method))
    }
  }

  claim every sequence: Sequence {
    if @plan.bypass_of(sequence) is some(bypass) {
      (if awaits_fix(self, sequence) { result.has(bypass) })
        and if is_known(self, attempts, sequence) {
          result.get(bypass) is some(methods) and methods.has(sequence)
        }
    }
  }

  claim every bypass: Bypass {
    if verdict_on(self, bypass) == :to_fix { result.has(bypass) }
  }

  claim every _, methods in result { has_no_repeats(methods) }

  var listed = @plan.gather(@sequences(attempts))
  spec climbed = listed
  for bypass, marked in @plan.gather(@to_fix()) {
    invariant every kept, methods in climbed { listed.get(kept) == methods }

    if not listed.has(bypass) { listed[bypass] = marked }
  }

  listed
}

// The bypasses that have an attempt that counts and no answer that stands, with their methods.
pub fn Route.alerts(self, attempts: [Attempt]) -> Map<Bypass, List<Sequence>> {
  claim every bypass: Bypass {
    result.has(bypass) == (is_climbed(self, attempts, bypass) and verdict_on(self, bypass) is none)
  }

  claim every bypass, methods in result {
    not methods.is_empty() and every method in methods { @plan.bypass_of(method) == bypass }
  }

  standing = @standing_answers()
  climbed = @plan.gather(@sequences(attempts))
  prove every bypass, methods in climbed {
    is_known(self, attempts, methods[0]) and @plan.bypass_of(methods[0]) == bypass
  }

  prove every bypass: Bypass { climbed.has(bypass) == is_climbed(self, attempts, bypass) }
  prove every bypass, methods in climbed {
    every method in methods { @plan.bypass_of(method) == bypass }
  }

  climbed.filter((bypass, _) => not standing.has(bypass))
}

// Whoever posts a known method again, and from whichever screen, the alerts stay as they were.
pub proof fn repeat_raises_no_alert(
  route: Route,
  log: [Attempt],
  longer: [Attempt],
  repeat: Attempt,
) {
  require longer == log + [repeat] and is_known(route, log, repeat.sequence)
  claim every bypass: Bypass {
    route.alerts(longer).has(bypass) == route.alerts(log).has(bypass)
  }
}

// Nor does another method by a known bypass change them, whether or not that has been answered.
pub proof fn joining_raises_no_alert(
  route: Route,
  log: [Attempt],
  longer: [Attempt],
  joiner: Attempt,
  known: Bypass,
) {
  require longer == log + [joiner] and route.plan.bypass_of(joiner.sequence) == known
  require is_climbed(route, log, known) or verdict_on(route, known) is not none
  claim every bypass: Bypass {
    route.alerts(longer).has(bypass) == route.alerts(log).has(bypass)
  }
}

// Changing holds that are in neither its own crossing nor the bypass's leaves an answer applying.
pub proof fn other_moves_keep_the_answer(
  route: Route,
  later: Route,
  answer: Answer,
  bypass: Bypass,
) {
  require later.wall.continues(route.wall) and later.plan == route.plan
  require later.wall.still_counts(route.wall.version(), answer.crossing)
    and later.wall.still_counts(route.wall.version(), bypass.crossing)
  claim applies(later, answer, bypass) == applies(route, answer, bypass)
}

// Whatever the plan and the wall are changed to, allowing one bypass never allows another that
// skips a further hold, or whose crossing has changed since. `without` is the same later route as
// it would be if the setter hadn't answered.
pub proof fn allowance_covers_no_other_hold(
  route: Route,
  bypass: Bypass,
  setter_id: Str,
  answered: Route,
  later: Route,
  without: Route,
  other: Bypass,
) {
  require is_answered_with(route, answered, bypass, :allowed, setter_id)
  require later.answers == answered.answers and without.answers == route.answers
  require without.plan == later.plan and without.wall == later.wall
  claim if verdict_on(without, other) is none and verdict_on(later, other) is not none {
    (every hold in other.skipped { bypass.skipped.has(hold) })
      and later.wall.still_counts(route.wall.version(), other.crossing)
  }
}

// Once a hold in its crossing has changed, no later change or edit brings an answer back.
pub proof fn answer_ends_for_good(route: Route, later: Route, answer: Answer, bypass: Bypass) {
  require later.wall.continues(route.wall)
    and not route.wall.still_counts(answer.version, answer.crossing)
  claim not applies(later, answer, bypass)
}

// Where answers that apply meet, a mark to fix wins.
pub spec fn verdict_on(route: Route, bypass: Bypass) -> Verdict? {
  if any answer in route.answers { answer.verdict == :to_fix and applies(route, answer, bypass) } {
    return :to_fix
  }

  if any answer in route.answers { applies(route, answer, bypass) } { :allowed } else { none }
}

// An allowance is only for the holds that were skipped when it was given.
spec fn applies(route: Route, answer: Answer, bypass: Bypass) -> Bool {
  has_followed(route, answer, bypass)
    and (answer.verdict == :to_fix or every hold in bypass.skipped { answer.skipped.has(hold) })
}

// The answer's method is in this bypass now. No hold has changed since it was given, in the
// crossing that it was for or in this one.
spec fn has_followed(route: Route, answer: Answer, bypass: Bypass) -> Bool {
  route.plan.bypass_of(answer.sequence) == bypass
    and route.wall.still_counts(answer.version, answer.crossing)
    and route.wall.still_counts(answer.version, bypass.crossing)
}

// A mark to fix has followed this method into the bypass that it's in now.
spec fn awaits_fix(route: Route, sequence: Sequence) -> Bool {
  route.plan.bypass_of(sequence) is some(bypass) and any answer in route.answers {
    answer.sequence == sequence and answer.verdict == :to_fix and applies(route, answer, bypass)
  }
}

// This bypass has an attempt that counts.
spec fn is_climbed(route: Route, attempts: [Attempt], bypass: Bypass) -> Bool {
  any attempt in attempts {
    route.counts(attempt) and route.plan.bypass_of(attempt.sequence) == bypass
  }
}

// A setter has allowed a method that now has this crossing to skip all of these holds, and no hold
// in the crossing has changed since.
pub spec fn is_allowed(route: Route, bypass: Bypass) -> Bool {
  changes = route.wall.changes
  any answer in route.answers {
    answer.verdict == :allowed
      and route.plan.bypass_of(answer.sequence)?.crossing == bypass.crossing
      and (every hold in bypass.skipped { answer.skipped.has(hold) })
      and every i in answer.version..changes.size { not bypass.crossing.has(changes[i].hold) }
  }
}

// The bypass has this verdict in `now`, in place of any answers that its methods had. The route is
// otherwise as it was.
pub spec fn is_answered_with(
  was: Route,
  now: Route,
  bypass: Bypass,
  verdict: Verdict,
  setter_id: Str,
) -> Bool {
  now == Route { ..was, answers: now.answers }
    and verdict_on(now, bypass) == verdict
    and (every answer in now.answers {
      is_new_answer(was, answer, bypass, verdict, setter_id)
        or (was.answers.has(answer) and not has_followed(was, answer, bypass))
    })
    and every answer in was.answers {
      now.answers.has(answer) or any later in now.answers {
        later.sequence == answer.sequence and is_new_answer(was, later, bypass, verdict, setter_id)
      }
    }
}

spec fn is_new_answer(
  route: Route,
  answer: Answer,
  bypass: Bypass,
  verdict: Verdict,
  setter_id: Str,
) -> Bool {
  route.plan.bypass_of(answer.sequence) == bypass
    and Bypass { crossing: answer.crossing, skipped: answer.skipped } == bypass
    and answer.version == route.wall.version()
    and answer.verdict == verdict
    and answer.setter_id == setter_id
}

// Someone has climbed this sequence, and none of its holds has changed since.
spec fn is_known(route: Route, attempts: [Attempt], sequence: Sequence) -> Bool {
  changes = route.wall.changes
  any attempt in attempts {
    attempt.sequence == sequence
      and every i in attempt.version..changes.size { not sequence.has(changes[i].hold) }
  }
}

// ## Routes that an earlier release saved

pub Route is store.Row {
  version = 3

  // Its answers were each for one method, and end when any of that one's holds changes. So the
  // whole climb stands for the crossing.
  fn upgrade(take old: RouteV2) -> Route {
    RouteV2 { name, grade, color, setter_id, wall, plan, answers, lapses: _ } = take old
    upgraded = answers.map(answer => Answer {
      sequence: answer.method.sequence,
      version: answer.method.since,
      crossing: answer.method.sequence,
      skipped: answer.skipped,
      verdict: answer.verdict,
      setter_id: answer.setter_id,
    })

    Route { name, grade, color, setter_id, wall, plan, answers: upgraded }
  }
}

data RouteV2 {
  name: RouteName,
  grade: Grade,
  color: Color,
  setter_id: Text,
  wall: Wall,
  plan: Plan,
  answers: List<AnswerV2> = [],
  lapses: Map<Method, Int> = Map(),
} where wall.first_missing(wall.version(), plan.sequence) is none

data AnswerV2 { method: Method, skipped: List<HoldNumber>, verdict: Verdict, setter_id: Text }

// `since` is the version in which the sequence's holds took their places.
data Method { sequence: Sequence, since: Version }

pub RouteV2 is store.Row {
  version = 2

  // Its answers didn't say which holds they were for, so each is for those that are skipped now.
  fn upgrade(take old: RouteV1) -> RouteV2 {
    RouteV1 { name, grade, color, setter_id, wall, plan, answers } = take old
    upgraded = answers.map(answer => AnswerV2 {
      method: answer.method,
      skipped: plan.skipped(answer.method.sequence),
      verdict: answer.verdict,
      setter_id: answer.setter_id,
    })

    RouteV2 { name, grade, color, setter_id, wall, plan, answers: upgraded }
  }
}

data RouteV1 {
  name: RouteName,
  grade: Grade,
  color: Color,
  setter_id: Text,
  wall: Wall,
  plan: Plan,
  answers: List<AnswerV1> = [],
} where wall.first_missing(wall.version(), plan.sequence) is none

pub RouteV1 is store.Row

data AnswerV1 { method: Method, verdict: Verdict, setter_id: Text }
