// Starting, editing and deleting a competition, and finding your own.
import calls { Edit, Seen }
import time
import server/backend { Tx, User }
import ./access
import ./account
import ./state { Competition, CompetitionName, CrewMember, CrewRole, State }

pub data CompetitionDetails { name: CompetitionName, date: time.Date? }

pub data ListedCompetition { key id: Text, details: CompetitionDetails, role: CrewRole }

// What a head setter would lose by deleting a competition, as they saw it.
pub data SeenCompetition { competition_id: Text, route_count: Int }

pub data Overview {
  details: CompetitionDetails,
  summary: SeenCompetition,
  waiting_count: Int,
  may_set_routes: Bool,
  may_manage: Bool,
}

pub fn CompetitionDetails.new(saved: Competition) -> CompetitionDetails {
  CompetitionDetails { name: saved.name, date: saved.date }
}

// Gives the newest first.
export query mine(user: User, db: State) -> List<ListedCompetition> {
  access.competitions_of(db, user)
    .reversed()
    .map(((id, saved, role)) => ListedCompetition { id, details: CompetitionDetails(saved), role })
}

export query overview(user: User, db: State, id: Text) -> Overview {
  viewer = access.viewer(db, user, id)
  Overview {
    details: CompetitionDetails(access.competition(db, viewer)),
    summary: SeenCompetition { competition_id: id, route_count: access.route_ids(db, viewer).size },
    waiting_count: access.crew(db, viewer).count(((_, role, _)) => role == :waiting),
    may_set_routes: viewer.may(:set_routes),
    may_manage: viewer.may(:manage),
  }
}

// Makes the user the new competition's head setter, and returns its id.
export mutation start(
  user: User,
  edit db: State,
  edit tx: Tx,
  details: CompetitionDetails,
) -> Text {
  id = tx.new_id()
  db.competitions.insert(id, Competition { name: details.name, date: details.date })
  db.crew.insert((id, user.id), CrewMember { role: :head_setter, email: account.own_email(tx) })
  id
}

export mutation update(
  user: User,
  edit db: State,
  competition_id: Text,
  change: Edit<CompetitionDetails>,
) -> CompetitionDetails {
  viewer = access.viewer(db, user, competition_id)
  viewer.permit(:manage)
  details = change.over(CompetitionDetails(access.competition(db, viewer)))
  db.competitions.put(competition_id, Competition { name: details.name, date: details.date })
  details
}

export mutation delete(user: User, edit db: State, seen: Seen<SeenCompetition>) {
  id = seen.value.competition_id
  viewer = access.viewer(db, user, id)
  viewer.permit(:manage)
  route_ids = access.route_ids(db, viewer)
  seen.check_unchanged(SeenCompetition { competition_id: id, route_count: route_ids.size })
  db.remove_routes(route_ids)
  _ = db.crew.remove_range(:under(id))
  db.competitions.remove(id)
}
