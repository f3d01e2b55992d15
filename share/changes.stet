// A wall's changes as a page lists them, and which version of the wall an attempt is posted for.
// Only the page works that out. It's here so that src/route_page.stet can prove it against the real
// wall.
import ./sequences { HoldNumber }

pub type ChangeKind = added | moved | adjusted | removed

// `version` is the wall just before this change.
pub data ShownChange {
  key version: Size,
  hold: HoldNumber,
  kind: ChangeKind,
  note: Text,
  setter: Text,
  at: Moment,
}

// The changes that could end an attempt on these holds, newest first.
pub fn to_holds(listed: [ShownChange], used: [HoldNumber]) -> List<ShownChange> {
  listed.filter(change => change.kind != :added and used.has(change.hold)).reversed()
}

// When a tester says that they climbed one attempt. `on_wall` has the version that they were shown,
// and `before` that of the change that they picked. Both have the holds whose changes they were
// offered.
pub type ClimbTime =
  | on_wall(shown: Size, offered: List<HoldNumber>)
  | before(picked: Size, offered: List<HoldNumber>)

// The version to post, or none if the tester has to say. The holds and the wall may both have
// changed since they said.
pub fn version_to_post(
  listed: [ShownChange],
  latest: Size,
  used: [HoldNumber],
  said: ClimbTime?,
) -> Size? {
  // Until the tester says, an attempt is held back exactly if one of its holds has changed.
  claim if said is none {
    (result is none) == (any change in listed { would_end(change, used) })
  }

  // It's posted for the wall that the screen has, or for one from before a listed change.
  claim if result is some(posted) {
    posted == latest or any change in listed { change.version == posted }
  }

  // It's never posted as coming after a change to one of its holds, unless they said that it did.
  claim every change in listed {
    if would_end(change, used) and result is some(posted) and posted > change.version {
      said is some(given) and says_after(listed, given, change)
    }
  }

  // "Before" never lets an attempt on a changed hold count, however the holds are corrected.
  claim if said is some(:before(_, _))
      and result is some(posted)
      and (any change in listed { would_end(change, used) }) {
    any change in listed { would_end(change, used) and change.version >= posted }
  }

  // "On the wall as it is now" lasts while it covers every change to the holds.
  claim if said is some(given)
      and given is :on_wall(_, _)
      and (every change in listed {
        if would_end(change, used) { says_after(listed, given, change) }
      }) {
    result == latest
  }

  changes = to_holds(listed, used)
  oldest = changes.map(change => change.version).min() else return latest
  match try said {
    :on_wall(shown, offered) => {
      // A climb from after one change is from after every earlier one, but not every later one.
      asked = to_holds(listed, offered).filter(it => it.version < shown)
      is_settled = changes.all(change => asked.any(it => change.version <= it.version))
      if is_settled { latest } else { none }
    }
    :before(picked, offered) => {
      // A climb from before one change is from before every later one. That says nothing of an
      // earlier one, unless the tester passed it over for a choice that's still there.
      earlier = changes.filter(it => it.version < picked)
      if earlier.is_empty() { return oldest }
      is_still_a_choice = changes.any(it => it.version == picked)
      if is_still_a_choice and earlier.all(it => offered.has(it.hold)) { picked } else { none }
    }
  }
}

// Whether a climb on these holds no longer counts, if it came before this change.
spec fn would_end(change: ShownChange, used: [HoldNumber]) -> Bool {
  used.has(change.hold) and change.kind is :moved | :adjusted | :removed
}

// "On the wall as it is now" says that the climb came after the changes that were offered, and so
// after any before those. Picking a change says that it came after the earlier ones offered with
// it.
pub spec fn says_after(listed: [ShownChange], said: ClimbTime, change: ShownChange) -> Bool {
  match said {
    :on_wall(shown, offered) => any asked in listed {
      would_end(asked, offered) and change.version <= asked.version < shown
    }
    :before(picked, offered) => change.version < picked and offered.has(change.hold)
  }
}
