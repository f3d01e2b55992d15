// Starting a competition, and listing your own.
import time
import server/backend { Tx, User }
import ./access
import ./account
import ./state { Competition, CrewMember, CrewRole, State, Title }

pub data CompetitionDetails { name: Title, date: time.Date? }

pub data ListedCompetition { key id: Text, details: CompetitionDetails, role: CrewRole }

fn CompetitionDetails.new(saved: Competition) -> CompetitionDetails {
  CompetitionDetails { name: saved.name, date: saved.date }
}

// Gives the newest first.
export query mine(user: User, db: State) -> List<ListedCompetition> {
  access.competitions_of(db, user)
    .reversed()
    .map(((id, saved, role)) => ListedCompetition { id, details: CompetitionDetails(saved), role })
}

// Makes the user the new competition's head setter, and returns its id.
export mutation start(
  user: User,
  edit db: State,
  edit tx: Tx,
  details: CompetitionDetails,
) -> Text {
  id = tx.new_id()
  db.competitions.insert(id, Competition { name: details.name, date: details.date })
  db.crew.insert((id, user.id), CrewMember { role: :head_setter, email: account.own_email(tx) })
  id
}
