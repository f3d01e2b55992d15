// Which version of the wall an attempt was climbed on. A page follows changes as they happen, so
// what it shows when Post is pressed may be newer than the climb. Only the tester knows, so they're
// asked.
import locale
import ../../share/sequences { HoldNumber }
import ../../src/route_page { RoutePage, ShownChange }
import ./wording

// The changes that could end an attempt on these holds, newest first.
pub fn changes_to(route: RoutePage, used: [HoldNumber]) -> List<ShownChange> {
  route.changes.filter(change => change.kind != :added and used.has(change.hold)).reversed()
}

// What's known of when the tester climbed. `posted_on` is the newest version that they'd posted an
// attempt on when this form opened, and `chosen` is the one that they've picked since.
pub data Timing { posted_on: Size?, chosen: Size? = none }

// The version to post, or none if the tester has to say. They needn't if none of the holds has
// changed, or if they'd already posted from the wall as it is now.
pub fn version(route: RoutePage, used: [HoldNumber], timing: Timing) -> Size? {
  // Until the tester answers, an attempt is held back exactly if one of its holds has changed.
  claim if timing.chosen is none {
    (result is none) == (any change in route.changes { would_end(change, used) })
  }

  Timing { posted_on, chosen } = timing
  changes = changes_to(route, used)
  latest = changes.first() else return route.version
  if changes.any(change => change.version == chosen) { return chosen }
  known = chosen else posted_on else 0
  if known > latest.version { route.version } else { none }
}

pub view WhenClimbed(route: RoutePage, used: [HoldNumber], edit timing: Timing) {
  live changes = changes_to(route, used)
  live answer = version(route, used, @timing)

  if not @changes.is_empty() {
    // An answer that came back after a reload could be about a different change.
    <fieldset name="when" class="when-climbed">
      <legend>"You used a hold that has changed. When did you climb?"</legend>
      <label>
        <input
          type="radio"
          name="when"
          data-never-store=""
          checked={@answer == route.version}
          on.change={@timing.chosen = route.version}
        />
        "On the wall as it is now"
      </label>
      for change in @changes {
        <label>
          <input
            type="radio"
            name="when"
            data-never-store=""
            checked={@answer == change.version}
            on.change={@timing.chosen = change.version}
          />
          "Before hold {change.hold} was {wording.change(change.kind)}, on {locale.date_time(change.at)}"
        </label>
      }
      if @answer is some(climbed) and climbed < route.version {
        <p role="status">
          "It will be kept in the log, but won't count for the route as it is now."
        </p>
      }
    </fieldset>
  }
}

// Whether a climb on these holds no longer counts, if it came before this change.
spec fn would_end(change: ShownChange, used: [HoldNumber]) -> Bool {
  used.has(change.hold) and change.kind is :moved | :adjusted | :removed
}
