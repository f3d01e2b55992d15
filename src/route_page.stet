// All that a route's screens show.
import server/backend { User }
import ../share/colors { Color }
import ../share/sequences { HoldNumber }
import ../share/spots { PlacedHold }
import ./access
import ./account
import ./findings { Findings }
import ./state { State }

pub data RoutePage {
  id: Text,
  competition_id: Text,
  competition_name: Text,
  name: Text,
  grade: Text,
  color: Color,
  setter: Text,
  holds: List<PlacedHold>,
  start: HoldNumber,
  top: HoldNumber,
  version: Size,
  findings: Findings?,
}

export query get(user: User, db: State, id: Text) -> RoutePage {
  viewer = access.route_viewer(db, user, id)
  outline = access.outline(db, viewer, id)
  RoutePage {
    id,
    competition_id: viewer.competition_id,
    competition_name: access.competition(db, viewer).name,
    name: outline.name,
    grade: outline.grade,
    color: outline.color,
    setter: account.name_of(db, outline.setter_id),
    holds: outline.wall.holds(),
    start: outline.start,
    top: outline.top,
    version: outline.wall.version(),
    findings: access.log(db, viewer, id).map(log => findings.of(db, viewer, log)),
  }
}
