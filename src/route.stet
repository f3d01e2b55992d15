// A route, and what its attempts come to: methods, shortcuts and alerts. None of those is saved, so
// they can't disagree with the wall or the plan, whatever order the changes arrive in.
import server/store
import ../share/colors { Color }
import ../share/sequences { HoldNumber, Sequence }
import ./plan { Bypass, Plan, got_past }
import ./wall { Note, Version, Wall }

pub type RouteName = Text
  where not it.is_blank() and it.char_count() <= 60, "Enter a name of up to 60 characters."

pub type Grade = Text where it.char_count() <= 12, "Keep the grade to 12 characters."

pub data Route {
  name: RouteName,
  grade: Grade,
  color: Color,
  setter_id: Text,
  wall: Wall,
  plan: Plan,
  answers: List<Answer> = [],

  // How often an edit has made each bypass's next alert a new one, by the bypass's name. It only
  // tells those alerts apart, and has no say in whether there is one.
  renewals: Map<Text, Int> = Map(),
} where wall.first_missing(wall.version(), plan.sequence) is none

// `version` is the wall that the tester climbed, which may be older than the one they posted to.
pub data Attempt {
  tester_id: Text,
  sequence: Sequence,
  version: Version,
  comment: Note,
  at: Moment,
}

// One way of climbing a route. `since` is the version in which its holds took their places, so the
// same numbers are a new method once one of those holds has moved.
pub data Method { sequence: Sequence, since: Version }

pub type Verdict = to_fix | allowed

// What a setter decided about a shortcut, and the holds that it skipped then.
pub data Answer { method: Method, skipped: List<HoldNumber>, verdict: Verdict, setter_id: Text }

// An allowance is only for the holds that were skipped when it was given.
fn Answer.applies_under(self, plan: Plan) -> Bool {
  @verdict == :to_fix or plan.skipped(@method.sequence).all(hold => @skipped.has(hold))
}

pub fn Route.counts(self, attempt: Attempt) -> Bool {
  @wall.still_counts(attempt.version, attempt.sequence)
}

pub fn Route.method_of(self, sequence: Sequence) -> Method {
  Method { sequence, since: @wall.settled_since(sequence) }
}

// The different sequences among the attempts that count, in the order that they were found.
pub fn Route.sequences(self, attempts: [Attempt]) -> List<Sequence> {
  claim every sequence: Sequence { result.has(sequence) == is_known(self, attempts, sequence) }
  claim has_no_repeats(result)

  var found = List<Sequence>()
  for attempt in attempts {
    if @counts(attempt) and not found.has(attempt.sequence) { found.push(attempt.sequence) }
  }

  found
}

pub fn Route.is_shortcut(self, sequence: Sequence) -> Bool {
  claim result
    == (any hold in @plan.required { not sequence.has(hold) and got_past(@plan, sequence, hold) })

  not @plan.skipped(sequence).is_empty()
}

// What's saved, whether or not it applies under today's plan. To show one, use `standing_answer`.
pub fn Route.answer_to(self, method: Method) -> Answer? {
  claim (result is none) == (every answer in @answers { answer.method != method })
  claim if result is some(answer) { answer.method == method and @answers.has(answer) }

  @answers.first_where(answer => answer.method == method)
}

// The answer that a sequence has as the route is now. With none, a shortcut is unanswered.
pub fn Route.standing_answer(self, sequence: Sequence) -> Answer? {
  spec saved = @answer_to(@method_of(sequence))
  claim result is none or result == saved

  // A mark to fix always stands, and an allowance while it's for every hold that's skipped.
  claim (result is not none)
    == (saved is some(answer)
      and (answer.verdict == :to_fix or skips_only(@plan, sequence, answer.skipped)))

  answer = try @answer_to(@method_of(sequence))
  if answer.applies_under(@plan) { answer } else { none }
}

pub fn Route.with_answer(self, answer: Answer) -> Route {
  claim is_answered_with(self, result, answer)

  others = @answers.filter(other => other.method != answer.method)
  Route { ..self, answers: others + [answer] }
}

// That's enough for every attempt in a full log to have left one bypass for another.
const max_renewals = 2_000

// If the edit moves a method into or out of a bypass, that one's next alert is a new one, unless it
// has an alert both before and after.
pub fn Route.with_plan(self, plan: Plan, attempts: [Attempt]) -> Route {
  claim result == Route { ..self, plan, renewals: result.renewals }

  var edited = Route { ..self, plan }, touched = Set<Text>(), current = Set<Text>()
  for sequence in Set.of(@sequences(attempts) + @answers.map(it => it.method.sequence)) {
    (was, now) = (@plan.bypass_of(sequence)?.name(), plan.bypass_of(sequence)?.name())
    if was != now { touched.extend([was, now].filter_map(name => name)) }
    if now is some(name) { current.add(name) }
  }

  ongoing = @alert_names(attempts).intersection(edited.alert_names(attempts))
  for name in touched {
    if not ongoing.has(name) { edited.renewals.increment(name) }
  }

  // Forgetting a bypass that has gone only matters to a page that's still open when it comes back.
  if edited.renewals.size > max_renewals { edited.renewals.retain((name, _) => current.has(name)) }
  edited
}

fn Route.alert_names(self, attempts: [Attempt]) -> Set<Text> {
  Set.of(@alerts(attempts).map((bypass, _) => bypass.name()))
}

// The shortcuts that a setter has marked to fix. Withdrawing an attempt doesn't change the wall, so
// these don't depend on the attempts.
pub fn Route.to_fix(self) -> List<Sequence> {
  claim every sequence: Sequence { result.has(sequence) == awaits_fix(self, sequence) }

  @answers
    .filter(answer => answer.method == @method_of(answer.method.sequence))
    .map(answer => answer.method.sequence)
    .filter(it => @answer_to(@method_of(it))?.verdict == :to_fix and @is_shortcut(it))
}

// What the route's page lists: its methods, and then any shortcut to fix that has no attempt left.
pub fn Route.listed(self, attempts: [Attempt]) -> List<Sequence> {
  claim every sequence: Sequence {
    result.has(sequence) == (is_known(self, attempts, sequence) or awaits_fix(self, sequence))
  }

  claim has_no_repeats(result)

  var listed = @sequences(attempts)
  for sequence in @to_fix() {
    if not listed.has(sequence) { listed.push(sequence) }
  }

  listed
}

// The shortcuts that have no answer that stands, under their bypasses.
pub fn Route.alerts(self, attempts: [Attempt]) -> Map<Bypass, List<Sequence>> {
  claim every sequence: Sequence {
    (any _, methods in result { methods.has(sequence) })
      == (is_known(self, attempts, sequence)
        and @is_shortcut(sequence)
        and @standing_answer(sequence) is none)
  }

  @plan.gather(@sequences(attempts).filter(sequence => @standing_answer(sequence) is none))
}

// Whoever posts a known method again, and from whichever screen, the alerts stay as they were.
pub proof fn repeat_raises_no_alert(
  route: Route,
  log: [Attempt],
  longer: [Attempt],
  repeat: Attempt,
) {
  require longer == log + [repeat] and is_known(route, log, repeat.sequence)
  claim every bypass: Bypass {
    route.alerts(longer).has(bypass) == route.alerts(log).has(bypass)
  }
}

// Moving holds that a method doesn't use leaves it the same method, so its answer still applies.
pub proof fn other_moves_keep_the_method(route: Route, later: Route, sequence: Sequence) {
  require later.wall.continues(route.wall)
    and later.wall.still_counts(route.wall.version(), sequence)
  claim later.method_of(sequence) == route.method_of(sequence)
}

// A setter has marked this shortcut to fix, and none of its holds has changed since.
pub spec fn awaits_fix(route: Route, sequence: Sequence) -> Bool {
  route.is_shortcut(sequence) and route.answer_to(route.method_of(sequence))?.verdict == :to_fix
}

// A setter has allowed this method to skip every hold that it skips now.
pub spec fn is_allowed(route: Route, sequence: Sequence) -> Bool {
  any answer in route.answers {
    (answer.method, answer.verdict) == (route.method_of(sequence), :allowed)
      and skips_only(route.plan, sequence, answer.skipped)
  }
}

// Every hold of the hard section that the climber got past without using is one of `holds`.
spec fn skips_only(plan: Plan, used: Sequence, holds: [HoldNumber]) -> Bool {
  every hold in plan.required {
    used.has(hold) or not got_past(plan, used, hold) or holds.has(hold)
  }
}

// `now` has this answer in place of any that its method had, and is otherwise as it was.
pub spec fn is_answered_with(was: Route, now: Route, answer: Answer) -> Bool {
  now == Route { ..was, answers: now.answers }
    and now.answer_to(answer.method) == answer
    and (every kept in now.answers {
      kept == answer or (kept.method != answer.method and was.answers.has(kept))
    })
    and every method: Method {
      method == answer.method or now.answer_to(method) == was.answer_to(method)
    }
}

// Someone has climbed this sequence, and none of its holds has changed since.
spec fn is_known(route: Route, attempts: [Attempt], sequence: Sequence) -> Bool {
  changes = route.wall.changes
  any attempt in attempts {
    attempt.sequence == sequence
      and every i in attempt.version..changes.size { not sequence.has(changes[i].hold) }
  }
}

spec fn has_no_repeats(sequences: [Sequence]) -> Bool {
  every i in 0..sequences.size {
    every j in 0..i { sequences[i] != sequences[j] }
  }
}

// ## Routes that an earlier release saved

pub Route is store.Row {
  version = 2
  removed = ["lapses"]

  // Its answers didn't say which holds they were for, so each is for those that are skipped now.
  fn upgrade(take old: RouteV1) -> Route {
    RouteV1 { name, grade, color, setter_id, wall, plan, answers } = take old
    upgraded = answers.map(answer => Answer {
      method: answer.method,
      skipped: plan.skipped(answer.method.sequence),
      verdict: answer.verdict,
      setter_id: answer.setter_id,
    })

    Route { name, grade, color, setter_id, wall, plan, answers: upgraded }
  }
}

data RouteV1 {
  name: RouteName,
  grade: Grade,
  color: Color,
  setter_id: Text,
  wall: Wall,
  plan: Plan,
  answers: List<AnswerV1> = [],
} where wall.first_missing(wall.version(), plan.sequence) is none

pub RouteV1 is store.Row

data AnswerV1 { method: Method, verdict: Verdict, setter_id: Text }
