// Which version of the wall an attempt was climbed on. A page follows changes as they happen, so
// what it shows when Post is pressed may be newer than the climb. Only the tester knows, so they're
// asked.
import locale
import ../../share/sequences { HoldNumber }
import ../../src/route_page { RoutePage, ShownChange }
import ./wording

// The changes that could end an attempt on these holds, newest first.
pub fn changes_to(route: RoutePage, used: [HoldNumber]) -> List<ShownChange> {
  route.changes.filter(change => change.kind != :added and used.has(change.hold)).reversed()
}

// The version to post, or none if the tester has to say. `chosen` is the one that they've picked
// for this attempt.
pub fn version(route: RoutePage, used: [HoldNumber], chosen: Size?) -> Size? {
  // Until the tester answers, an attempt is held back exactly if one of its holds has changed.
  claim if chosen is none {
    (result is none) == (any change in route.changes { would_end(change, used) })
  }

  changes = changes_to(route, used)
  latest = changes.first() else return route.version
  if changes.any(change => change.version == chosen) { return chosen }
  if (try chosen) > latest.version { route.version } else { none }
}

pub view WhenClimbed(route: RoutePage, used: [HoldNumber], edit chosen: Size?) {
  live changes = changes_to(route, used)
  live answer = version(route, used, @chosen)

  if not @changes.is_empty() {
    // An answer that came back after a reload could be about a different change.
    <fieldset name="when" class="when-climbed">
      <legend>"You used a hold that has changed. When did you climb?"</legend>
      <label>
        <input
          type="radio"
          name="when"
          data-never-store=""
          checked={@answer == route.version}
          on.change={@chosen = route.version}
        />
        "On the wall as it is now"
      </label>
      for change in @changes {
        <label>
          <input
            type="radio"
            name="when"
            data-never-store=""
            checked={@answer == change.version}
            on.change={@chosen = change.version}
          />
          "Before hold {change.hold} was {wording.change(change.kind)}, on {locale.date_time(change.at)}"
        </label>
      }
      if @answer is some(climbed) and climbed < route.version {
        <p role="status">
          "It will be kept in the log, but won't count for the route as it is now."
        </p>
      }
    </fieldset>
  }
}

// Whether a climb on these holds no longer counts, if it came before this change.
spec fn would_end(change: ShownChange, used: [HoldNumber]) -> Bool {
  used.has(change.hold) and change.kind is :moved | :adjusted | :removed
}
