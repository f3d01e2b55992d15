// Joining a competition's crew, and what its head setters do with those who ask.
import calls { Seen }
import server/backend { Tx, User }
import ./access
import ./account
import ./competitions { CompetitionDetails }
import ./state { CrewMember, CrewRole, State }

pub data Invitation { details: CompetitionDetails, role: CrewRole? }

// A person's role as a head setter saw it, who passes this back to change it.
pub data Position { person_id: Text, role: CrewRole }

pub data Colleague { position: Position, name: Text, email: Text?, may_change: Bool }
pub data Crew { people: List<Colleague>, may_invite: Bool, may_leave: Bool }

// What the crew's link shows.
export query invitation(user: User, db: State, competition_id: Text) -> Invitation {
  (competition, role) = access.linked_competition(db, user, competition_id)
  Invitation { details: CompetitionDetails(competition), role }
}

export mutation ask_to_join(user: User, edit db: State, edit tx: Tx, competition_id: Text) {
  (_, role) = access.linked_competition(db, user, competition_id)
  if role is not none { return }
  newcomer = CrewMember { role: :waiting, email: account.own_email(tx) }
  db.crew.insert((competition_id, user.id), newcomer)
}

// Their attempts stay in the log.
export mutation leave(user: User, edit db: State, competition_id: Text) {
  access.permit_leaving(db, user, competition_id)
  db.crew.remove((competition_id, user.id))
}

// Gives head setters first, then setters, testers and those who are waiting.
export query list(user: User, db: State, competition_id: Text) -> Crew {
  // Only a head setter sees addresses, or who is waiting.
  claim if succeeds and db.role_in(competition_id, user.id) != :head_setter {
    every person in result.people { person.email is none and person.position.role != :waiting }
  }

  viewer = access.viewer(db, user, competition_id)
  people = access.crew(db, viewer).map(((person_id, role, email)) => Colleague {
    position: Position { person_id, role },
    name: account.name_of(db, person_id),
    email,
    may_change: viewer.may_change(person_id),
  })

  Crew {
    people: people.sorted_by(person => (-Int(person.position.role), person.name.lower_ascii())),
    may_invite: viewer.may(:manage),
    may_leave: viewer.may(:leave),
  }
}

export mutation set_role(
  user: User,
  edit db: State,
  competition_id: Text,
  seen: Seen<Position>,
  role: CrewRole,
) {
  member = unchanged_member(db, user, competition_id, seen)
  db.crew.put((competition_id, seen.value.person_id), CrewMember { ..member, role })
}

export mutation remove(user: User, edit db: State, competition_id: Text, seen: Seen<Position>) {
  _ = unchanged_member(db, user, competition_id, seen)
  db.crew.remove((competition_id, seen.value.person_id))
}

fn unchanged_member(
  db: State,
  user: User,
  competition_id: Str,
  seen: Seen<Position>,
) -> CrewMember {
  person_id = seen.value.person_id
  member = access.member_to_change(db, access.viewer(db, user, competition_id), person_id)
  seen.check_unchanged(Position { person_id, role: member.role })
  member
}
