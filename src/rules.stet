// The tests behind `State.rules`. Each compares the State before and after one change, which
// `user_id` made, and looks only at the rows that differ.
import ./state { State }

// ## Competitions and their crews

pub fn heads_change_competitions(before: State, after: State, user_id: Str) -> Bool {
  after.competitions.all_changes(before.competitions, (id, previous, _) => {
    previous is none or before.role_in(id, user_id) == :head_setter
  })
}

// By themselves, someone can only ask to join, leave, or start a new competition.
pub fn heads_give_roles(before: State, after: State, user_id: Str) -> Bool {
  after.crew.all_changes(before.crew, ((id, person_id), _, member) => {
    needs_nobody = member is none or member?.role == :waiting or not before.competitions.has(id)
    before.role_in(id, user_id) == :head_setter or (person_id == user_id and needs_nobody)
  })
}

// Whoever starts a competition, or removes one of its head setters, is its head setter afterward.
pub fn a_head_remains(before: State, after: State, user_id: Str) -> Bool {
  starts_with_one = after.competitions.all_changes(before.competitions, (id, previous, _) => {
    previous is not none or after.role_in(id, user_id) == :head_setter
  })

  keeps_one = after.crew.all_changes(before.crew, ((id, _), previous, _) => {
    previous?.role != :head_setter
      or not after.competitions.has(id)
      or after.role_in(id, user_id) == :head_setter
  })

  starts_with_one and keeps_one
}
