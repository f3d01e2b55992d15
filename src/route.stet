// A route, and what its attempts come to: methods, bypasses and alerts. None of those is saved, so
// they can't disagree with the wall or the plan, whatever order the changes arrive in.
import codec
import sha256
import server/store
import ../share/bypasses { Bypass, Verdict }
import ../share/colors { Color }
import ../share/sequences { HoldNumber, Sequence }
import ./plan { Plan, got_past, has_no_repeats }
import ./wall { Note, Version, Wall }

part route/answers, route/alerts, route/alert_ids, route/old_versions

pub type RouteName = Text
  where not it.is_blank() and it.char_count() <= 60, "Enter a name of up to 60 characters."

pub type Grade = Text where it.char_count() <= 12, "Keep the grade to 12 characters."

pub data Route {
  name: RouteName,
  grade: Grade,
  color: Color,
  setter_id: Text,
  wall: Wall,
  plan: Plan,
  answers: List<Answer> = [],  // The latest is last.

  // How often an edit has given each bypass's alert a new id (route/alert_ids.stet). It only tells
  // alerts apart, and has no say in whether there is one.
  renewals: Map<Text, Int> = Map(),
} where wall.first_missing(wall.version(), plan.sequence) is none

// `version` is the wall that the tester climbed, which may be older than the one they posted to.
pub data Attempt {
  tester_id: Text,
  sequence: Sequence,
  version: Version,
  comment: Note,
  at: Moment,
}

pub fn Route.counts(self, attempt: Attempt) -> Bool {
  @wall.still_counts(attempt.version, attempt.sequence)
}

// The route's methods. These are the different sequences among the attempts that count, in the
// order that they were found.
pub fn Route.sequences(self, attempts: [Attempt]) -> List<Sequence> {
  claim every sequence: Sequence { result.has(sequence) == is_known(self, attempts, sequence) }
  claim has_no_repeats(result)

  var found = List<Sequence>()
  for attempt in attempts {
    if @counts(attempt) and not found.has(attempt.sequence) { found.push(attempt.sequence) }
  }

  found
}

// Someone has climbed this sequence, and none of its holds has changed since.
spec fn is_known(route: Route, attempts: [Attempt], sequence: Sequence) -> Bool {
  changes = route.wall.changes
  any attempt in attempts {
    attempt.sequence == sequence
      and every i in attempt.version..changes.size { not sequence.has(changes[i].hold) }
  }
}

pub fn Route.is_shortcut(self, sequence: Sequence) -> Bool {
  claim result
    == (any hold in @plan.required { not sequence.has(hold) and got_past(@plan, sequence, hold) })

  not @plan.skipped(sequence).is_empty()
}
