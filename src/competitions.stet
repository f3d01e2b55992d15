// Starting a competition, and finding your own.
import time
import server/backend { Tx, User }
import ./access
import ./account
import ./state { Competition, CrewMember, CrewRole, State, Title }

pub data CompetitionDetails { name: Title, date: time.Date? }

pub data ListedCompetition { key id: Text, details: CompetitionDetails, role: CrewRole }

pub data Overview { details: CompetitionDetails, waiting_count: Int, may_set_routes: Bool }

pub fn CompetitionDetails.new(saved: Competition) -> CompetitionDetails {
  CompetitionDetails { name: saved.name, date: saved.date }
}

// Gives the newest first.
export query mine(user: User, db: State) -> List<ListedCompetition> {
  access.competitions_of(db, user)
    .reversed()
    .map(((id, saved, role)) => ListedCompetition { id, details: CompetitionDetails(saved), role })
}

export query overview(user: User, db: State, id: Text) -> Overview {
  viewer = access.viewer(db, user, id)
  Overview {
    details: CompetitionDetails(access.competition(db, viewer)),
    waiting_count: access.crew(db, viewer).count(((_, role, _)) => role == :waiting),
    may_set_routes: viewer.may(:set_routes),
  }
}

// Makes the user the new competition's head setter, and returns its id.
export mutation start(
  user: User,
  edit db: State,
  edit tx: Tx,
  details: CompetitionDetails,
) -> Text {
  id = tx.new_id()
  db.competitions.insert(id, Competition { name: details.name, date: details.date })
  db.crew.insert((id, user.id), CrewMember { role: :head_setter, email: account.own_email(tx) })
  id
}
