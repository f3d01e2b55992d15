// Recording that a hold has been moved, turned, added or taken off.
import calls { Seen }
import server/backend { Tx, User }
import server/private_rows { Private }
import ../share/sequences { HoldNumber }
import ../share/spots { Spot }
import ./access
import ./route { Route }
import ./state { State }
import ./wall { Change, Note }

// A route's page shows all of its changes at once.
const max_changes = 500

// A hold as a setter saw it. Two setters who record the same move would otherwise end the attempts
// that were made in between.
pub data SeenHold { number: HoldNumber, times_changed: Int }

// Puts a hold at `to`, or takes it off if that's none. The wall's next number adds a hold.
export mutation change(
  user: User,
  edit db: State,
  edit tx: Tx,
  route_id: Text,
  seen: Seen<SeenHold>,
  to: Spot?,
  note: Note,
) {
  // It adds this change to the end of the record, which ends every climb so far on that hold.
  claim if succeeds {
    (old db).saved_route(route_id) is some(was)
      and db.saved_route(route_id) is some(now)
      and now.wall.changes
        == was.wall.changes
          + [Change { hold: seen.value.number, to, note, setter_id: user.id, at: tx.now }]
      and now.wall.continues(was.wall)
      and not now.wall.still_counts(was.wall.version(), [seen.value.number])
      and now.wall.spot(seen.value.number) == to
      and now == Route { ..was, wall: now.wall }
      and db.routes.differs_only_at((old db).routes, route_id)
  }

  viewer = access.route_viewer(db, user, route_id)
  route = access.route_to_change(db, viewer, route_id)
  hold = seen.value.number
  times_changed = route.wall.changes.count(change => change.hold == hold)
  seen.check_unchanged(
    SeenHold { number: hold, times_changed },
    message: "Someone else has just changed hold {hold}. Check it, and try again if you need to.",
  )
  check_possible(route, hold, to)

  var wall = route.wall
  wall.changes.push(Change { hold, to, note, setter_id: user.id, at: tx.now })
  db.routes.put(route_id, Private(viewer.competition_id, Route { ..route, wall }))
}

fn check_possible(route: Route, hold: HoldNumber, to: Spot?) {
  is_new = to is not none and route.wall.next_number() == hold
  if route.wall.spot(hold) is none and not is_new {
    fail calls.invalid("Hold {hold} isn't on the wall.")
  }

  if to is none and route.plan.sequence.has(hold) {
    fail calls.invalid("Hold {hold} is in the plan. Edit the route to leave it out first.")
  }

  if route.wall.version() >= max_changes {
    fail calls.invalid("This route has had {max_changes} changes. Set it again as a new route.")
  }
}
