// Which version of the wall an attempt was climbed on. A page follows changes as they happen, so
// what it shows when Post is pressed may be newer than the climb. Only the tester knows, so they're
// asked.
import locale
import ../../share/sequences { HoldNumber }
import ../../src/route_page { RoutePage, ShownChange }
import ./wording

// The changes that could end an attempt on these holds, newest first.
pub fn changes_to(route: RoutePage, used: [HoldNumber]) -> List<ShownChange> {
  route.changes.filter(change => change.kind != :added and used.has(change.hold)).reversed()
}

// What a tester has said of one attempt. `on_wall` has the version that they were shown. `before`
// has the version of the change that they picked, and the holds whose changes they were offered.
pub type Answer = on_wall(shown: Size) | before(picked: Size, offered: List<HoldNumber>)

// The version to post, or none if the tester has to say. The holds and the wall may both have
// changed since they answered.
pub fn version(route: RoutePage, used: [HoldNumber], answer: Answer?) -> Size? {
  // Until the tester answers, an attempt is held back exactly if one of its holds has changed.
  claim if answer is none {
    (result is none) == (any change in route.changes { would_end(change, used) })
  }

  // It's never posted as coming after a change to one of its holds, unless they said that it did.
  claim every change in route.changes {
    if would_end(change, used) and result is some(posted) and posted > change.version {
      answer is some(given) and says_after(given, change)
    }
  }

  // "Before" never lets an attempt on a changed hold count, however the holds are corrected.
  claim if answer is some(:before(_, _))
      and result is some(posted)
      and (any change in route.changes { would_end(change, used) }) {
    any change in route.changes { would_end(change, used) and change.version >= posted }
  }

  // "On the wall as it is now" lasts until one of the holds changes.
  claim if answer is some(:on_wall(shown))
      and (every change in route.changes {
        if would_end(change, used) { change.version < shown }
      }) {
    result == route.version
  }

  changes = changes_to(route, used)
  oldest = changes.map(change => change.version).min() else return route.version
  match try answer {
    :on_wall(shown) => if changes.all(it => it.version < shown) { route.version } else { none }
    :before(picked, offered) => {
      // A climb from before one change is from before every later one. That says nothing of an
      // earlier one, unless the tester passed it over for a choice that's still there.
      earlier = changes.filter(it => it.version < picked)
      if earlier.is_empty() { return oldest }
      is_still_a_choice = changes.any(it => it.version == picked)
      if is_still_a_choice and earlier.all(it => offered.has(it.hold)) { picked } else { none }
    }
  }
}

pub view WhenClimbed(route: RoutePage, used: [HoldNumber], edit answer: Answer?) {
  live changes = changes_to(route, used)
  live ticked = version(route, used, @answer)

  if not @changes.is_empty() {
    // An answer that came back after a reload could be about a different change.
    <fieldset name="when" class="when-climbed">
      <legend>"You used a hold that has changed. When did you climb?"</legend>
      <label>
        <input
          type="radio"
          name="when"
          data-never-store=""
          checked={@ticked == route.version}
          on.change={@answer = :on_wall(route.version)}
        />
        "On the wall as it is now"
      </label>
      for change in @changes {
        <label>
          <input
            type="radio"
            name="when"
            data-never-store=""
            checked={@ticked == change.version}
            on.change={@answer = :before(change.version, used)}
          />
          "Before hold {change.hold} was {wording.change(change.kind)}, on {locale.date_time(change.at)}"
        </label>
      }
      if @ticked is some(climbed) and climbed < route.version {
        <p role="status">
          "It will be kept in the log, but won't count for the route as it is now."
        </p>
      }
    </fieldset>
  }
}

// Whether a climb on these holds no longer counts, if it came before this change.
spec fn would_end(change: ShownChange, used: [HoldNumber]) -> Bool {
  used.has(change.hold) and change.kind is :moved | :adjusted | :removed
}

// Picking a change is saying that the climb came after the earlier ones that were offered with it.
spec fn says_after(answer: Answer, change: ShownChange) -> Bool {
  match answer {
    :on_wall(shown) => change.version < shown
    :before(picked, offered) => change.version < picked and offered.has(change.hold)
  }
}
