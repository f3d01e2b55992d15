// Posting an attempt, and telling its tester what came of it.
import calls { CallError }
import widgets/toasts
import ../../share/changes { ClimbTime }
import ../../share/sequences { HoldNumber }
import ../../src/attempts { Outcome }
import ../../src/route_page { RoutePage }
import ../../src/wall { Note }
import ./notice

pub fn post(route: RoutePage, typed: Str, said: ClimbTime?, comment: Note) -> Outcome {
  version = version_climbed(route, sequences.holds_in(typed), said)
  await Server.attempts.post(route.id, version, typed, comment)
}

pub fn repeat(route: RoutePage, typed: Str, said: ClimbTime?) -> Outcome {
  version = version_climbed(route, sequences.holds_in(typed), said)
  await Server.attempts.repeat(route.id, version, typed)
}

// An attempt is held back while this is true, which it can only be if one of its holds has changed.
pub fn has_to_ask(route: RoutePage, holds: [HoldNumber], said: ClimbTime?) -> Bool {
  changes.version_to_post(route.changes, route.version, holds, said) is none
}

// A form shows this at its `WhenClimbed`.
pub fn say_when() -> CallError { calls.invalid("Say when you climbed it.", field: "when") }

fn version_climbed(route: RoutePage, holds: [HoldNumber], said: ClimbTime?) -> Size {
  changes.version_to_post(route.changes, route.version, holds, said) else fail say_when()
}

pub fn announce(route_id: Text, outcome: Outcome) {
  match outcome {
    :new_method => toasts.show("Posted. That's a new method.", kind: :success)
    :known_method => toasts.show("Posted. That method was already known.", kind: :success)
    :out_of_date(holds) => notice.show(route_id, holds)
  }
}
