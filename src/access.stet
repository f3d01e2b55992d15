// Who may see and do what. Queries and mutations get their rows from these functions, and don't
// test the user themselves.
import server/backend { User }
import ./state { Competition, CrewRole, State }

// The competitions that the user is on the crew of, or is waiting to join, by id.
pub fn competitions_of(db: State, user: User) -> List<(Text, Competition, CrewRole)> {
  db.crew
    .all_with_key(it => it.person, user.id)
    .to_list()
    .filter_map((((id, _), member)) => { (id, try db.competitions.get(id), member.role) })
}
