// Posting an attempt, and telling its tester what came of it.
import calls
import router
import widgets/toasts
import ../../share/changes { ClimbTime }
import ../../share/sequences { HoldNumber }
import ../../src/attempts { Outcome }
import ../../src/route_page { RoutePage }
import ../../src/wall { Note }
import ./wording

pub fn post(route: RoutePage, typed: Str, said: ClimbTime?, comment: Note) -> Outcome {
  version = version_climbed(route, sequences.holds_in(typed), said)
  await Server.attempts.post(route.id, version, typed, comment)
}

pub fn repeat(route: RoutePage, typed: Str, said: ClimbTime?) -> Outcome {
  version = version_climbed(route, sequences.holds_in(typed), said)
  await Server.attempts.repeat(route.id, version, typed)
}

// Fails if the tester has still to say when they climbed.
pub fn version_climbed(route: RoutePage, holds: [HoldNumber], said: ClimbTime?) -> Size {
  changes.version_to_post(route.changes, route.version, holds, said)
    else fail calls.invalid("Say when you climbed it.", field: "when")
}

pub fn announce(route_id: Text, outcome: Outcome) {
  match outcome {
    :new_method => toasts.show("Posted. That's a new method.", kind: :success)
    :known_method => toasts.show("Posted. That method was already known.", kind: :success)
    :out_of_date(holds) => {
      // Any notice that's up is for a repeat that was sent along with this one.
      changed = Set.of(holds + (@notice?.holds else []))
      @notice = Notice { route_id, holds: changed.keys().sorted() }
    }
  }
}

// An attempt on this route doesn't count, because these holds have changed.
data Notice { route_id: Text, holds: List<HoldNumber> }

var notice: Notice? = none

pub fn has_notice() -> Bool { @notice is not none }

pub fn end_notice() { @notice = none }

// Shows the notice until it's dismissed or its route's page is left. A toast with a button goes
// when the code that waits for it is stopped, which a plain one doesn't.
task show_notice {
  restart on @notice

  Notice { route_id, holds } = @notice else return

  // A form's own push is ignored if the tester has moved on, perhaps to another form.
  if not is_at_route(route_id) { router.push("/routes/{route_id}") }
  text = "Your attempt is in the log, but doesn't count, because {wording.holds(holds)} changed after you climbed."
  await race(
    () => {
      _ = await toasts.show_with_button(text, "OK", kind: :warning, duration: 0s)
    },
    () => { await until not is_at_route(route_id) },
  )
  @notice = none
}

fn is_at_route(id: Str) -> Bool { router.segments() == ["routes", id] }
