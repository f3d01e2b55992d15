// The notice that tells a tester why the attempt that they've just posted doesn't count.
import router
import widgets/toasts
import ../../share/sequences { HoldNumber }
import ./wording

// An attempt on this route doesn't count, because these holds have changed.
data Notice { route_id: Text, holds: List<HoldNumber> }

var current: Notice? = none

pub fn show(route_id: Text, holds: [HoldNumber]) {
  // Any notice that's up is for a repeat that was sent along with this one.
  changed = Set.of(holds + (@current?.holds else []))
  @current = Notice { route_id, holds: changed.keys().sorted() }
}

pub fn is_up() -> Bool { @current is not none }

pub fn end() { @current = none }

// Shows the notice until it's dismissed or its route's page is left. A toast with a button goes
// when the code that waits for it is stopped, which a plain one doesn't.
task keep_up {
  restart on @current

  Notice { route_id, holds } = @current else return

  // A form's own push is ignored if the tester has moved on, perhaps to another form.
  if not is_at_route(route_id) { router.push("/routes/{route_id}") }
  text = "Your attempt is in the log, but doesn't count, because {wording.holds(holds)} changed after you climbed."
  await race(
    () => {
      _ = await toasts.show_with_button(text, "OK", kind: :warning, duration: 0s)
    },
    () => { await until not is_at_route(route_id) },
  )
  @current = none
}

fn is_at_route(id: Str) -> Bool { router.segments() == ["routes", id] }
