// Which version of the wall an attempt was climbed on. A page follows changes as they happen, so
// what it shows when Post is pressed may be newer than the climb. Only the tester knows, so they're
// asked.
import locale
import ../../share/changes { ClimbTime }
import ../../share/sequences { HoldNumber }
import ../../src/route_page { RoutePage }
import ./wording

pub view WhenClimbed(route: RoutePage, used: [HoldNumber], said: ClimbTime?, on.pick: ClimbTime) {
  live choices = changes.to_holds(route.changes, used)
  live ticked = changes.version_to_post(route.changes, route.version, used, said)

  if not @choices.is_empty() {
    // A choice that came back after a reload could be about a different change.
    <fieldset name="when" class="when-climbed">
      <legend>"You used a hold that has changed. When did you climb?"</legend>
      <label>
        <input
          type="radio"
          name="when"
          data-never-store=""
          checked={@ticked == route.version}
          on.change={on.pick(:on_wall(route.version, used))}
        />
        "On the wall as it is now"
      </label>
      for change in @choices {
        <label>
          <input
            type="radio"
            name="when"
            data-never-store=""
            checked={@ticked == change.version}
            on.change={on.pick(:before(change.version, used))}
          />
          "Before hold {change.hold} was {wording.change(change.kind)}, on {locale.date_time(change.at)}"
        </label>
      }
      if @ticked is some(climbed) and climbed < route.version {
        <p role="status">
          "It will be kept in the log, but won't count for the route as it is now."
        </p>
      }
    </fieldset>
  }
}
