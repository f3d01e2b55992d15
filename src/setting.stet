// What setters do to routes.
import calls
import server/backend { Tx, User }
import server/private_rows { Private }
import ../share/colors { Color }
import ../share/sequences { HoldNumber, max_holds }
import ../share/spots { Spot }
import ./access
import ./plan { Plan }
import ./route { Grade, Route, RouteName }
import ./state { State }
import ./wall { Wall }

// A route's form. `sequence` is as it was typed.
pub data RouteDetails {
  name: RouteName,
  grade: Grade,
  color: Color = :blue,
  sequence: Text,
  required: List<HoldNumber> = [],
}

// Hold 1 is at the first of `spots`. Returns the route's id.
export mutation add(
  user: User,
  edit db: State,
  edit tx: Tx,
  competition_id: Text,
  spots: List<Spot>,
  details: RouteDetails,
) -> Text {
  access.viewer(db, user, competition_id).permit(:set_routes)
  if spots.size > max_holds {
    fail calls.invalid("A route can have up to {max_holds} holds.")
  }

  wall = Wall { first_spots: spots }
  RouteDetails { name, grade, color, .. } = details
  route = Route { name, grade, color, setter_id: user.id, wall, plan: plan_on(wall, details) }
  id = tx.new_id()
  db.routes.insert(id, Private(competition_id, route))
  id
}

fn plan_on(wall: Wall, details: RouteDetails) -> Plan {
  sequence = sequences.parse(details.sequence) catch unreadable {
    fail calls.invalid(unreadable.message, field: "sequence")
  }

  if wall.first_missing(wall.version(), sequence) is some(hold) {
    fail calls.invalid("Hold {hold} isn't on the wall.", field: "sequence")
  }

  required = Set.of(details.required).keys().sorted()
  if required.is_empty() {
    fail calls.invalid("Mark at least one hold as part of the hard section.", field: "required")
  }

  if required.first_where(hold => not sequence.has(hold)) is some(stray) {
    message = "Hold {stray} is in the hard section, but not in the sequence."
    fail calls.invalid(message, field: "required")
  }

  Plan { sequence, required }
}
