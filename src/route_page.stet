// All that a route's screens show.
import server/backend { User }
import ../share/changes { ClimbTime, ChangeKind, ShownChange, says_after, version_to_post }
import ../share/colors { Color }
import ../share/sequences { HoldNumber }
import ../share/spots { PlacedHold }
import ./access
import ./account
import ./findings { Findings, is_judged_by }
import ./route { is_allowed }
import ./state { State }
import ./wall { Change, Version, Wall }

pub data RoutePage {
  id: Text,
  competition_id: Text,
  competition_name: Text,
  name: Text,
  grade: Text,
  color: Color,
  setter: Text,
  holds: List<PlacedHold>,
  start: HoldNumber,
  top: HoldNumber,
  next_hold: HoldNumber?,
  version: Size,
  changes: List<ShownChange>,
  may_set: Bool,
  findings: Findings?,
}

export query get(user: User, db: State, id: Text) -> RoutePage {
  // The form for an attempt relies on getting the saved wall's version, and all of its changes.
  claim if succeeds {
    db.saved_route(id) is some(route)
      and result.version == route.wall.version()
      and lists_changes(result.changes, route.wall)
  }

  claim if succeeds and result.findings is some(found) {
    db.saved_route(id) is some(route) and is_judged_by(found, route)
  }

  // No bypass is sent as allowed without a saved allowance that covers it.
  claim if succeeds and result.findings is some(found) {
    db.saved_route(id) is some(route) and every card in found.bypasses {
      if card.seen.verdict == :allowed { is_allowed(route, card.seen.bypass()) }
    }
  }

  claim if succeeds and result.findings is some(found) {
    db.saved_route(id) is some(route) and every it in found.unclimbed {
      if it.seen.verdict == :allowed { is_allowed(route, it.seen.bypass()) }
    }
  }

  // A tester gets the plan and the others' attempts only while they have an attempt of their own.
  claim if succeeds and result.findings is not none {
    (db.routes.row(id) is some(stored)
        and db.role_in(stored.owner, user.id) is some(:setter | :head_setter))
      or any attempt_id: Text { db.saved_attempt(id, attempt_id)?.tester_id == user.id }
  }

  viewer = access.route_viewer(db, user, id)
  outline = access.outline(db, viewer, id)
  RoutePage {
    id,
    competition_id: viewer.competition_id,
    competition_name: access.competition(db, viewer).name,
    name: outline.name,
    grade: outline.grade,
    color: outline.color,
    setter: account.name_of(db, outline.setter_id),
    holds: outline.wall.holds(),
    start: outline.start,
    top: outline.top,
    next_hold: outline.wall.next_number(),
    version: outline.wall.version(),
    changes: shown_changes(db, outline.wall),
    may_set: viewer.may(:set_routes),
    findings: access.log(db, viewer, id).map(log => findings.of(db, viewer, log)),
  }
}

fn shown_changes(db: State, wall: Wall) -> List<ShownChange> {
  claim lists_changes(result, wall)

  List.filled_by(wall.version(), version => shown_change(db, wall, version))
}

fn shown_change(db: State, wall: Wall, version: Version) -> ShownChange {
  Change { hold, to, note, setter_id, at } = wall.changes[version]
  kind: ChangeKind = match (wall.spot_in(version, hold), to) {
    (none, _) => :added
    (_, none) => :removed
    (from, _) => if from == to { :adjusted } else { :moved }
  }

  ShownChange { version, hold, kind, note, setter: account.name_of(db, setter_id), at }
}

// Each of the wall's changes is listed in its place, as what it was. So a hold is only "added" if
// it wasn't on the wall just before.
pub spec fn lists_changes(listed: [ShownChange], wall: Wall) -> Bool {
  listed.size == wall.changes.size and every version in 0..listed.size {
    (shown, change) = (listed[version], wall.changes[version])
    from = wall.spot_in(version, change.hold)
    shown.version == version and shown.hold == change.hold and match shown.kind {
      :added => from is none
      :removed => from is not none and change.to is none
      :adjusted => from is not none and change.to == from
      :moved => from is not none and change.to is not none and change.to != from
    }
  }
}

// The form never makes a climb count if one of its holds has changed since, unless the tester says
// that they climbed after a change when they didn't. `climbed` is the version that they really
// climbed, `shown` is the wall that their screen has, and `later` is the wall at any time after.
pub proof fn old_climb_never_counts(
  used: [HoldNumber],
  climbed: Version,
  shown: Wall,
  listed: [ShownChange],
  said: ClimbTime?,
  later: Wall,
) {
  require lists_changes(listed, shown) and later.continues(shown)
  require climbed <= later.version() and later.first_missing(climbed, used) is none
  require if said is some(given) {
    every change in listed {
      if used.has(change.hold) and says_after(listed, given, change) { change.version < climbed }
    }
  }

  claim if version_to_post(listed, shown.version(), used, said) is some(posted)
      and later.still_counts(posted, used) {
    later.still_counts(climbed, used)
  }
}
