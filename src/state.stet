// What the server saves, and the rules that it follows. Rows are held in memory, and each change is
// synced to a log on disk before the reply is sent.
import time
import server/members
import server/saved_state { Tx }
import server/store
import ./roles { Role }

// A form shows the message that follows each `where`.
pub type UserName = Text
  where not it.is_blank() and it.char_count() <= 100, "Enter a name of up to 100 characters."

pub type Title = Text
  where not it.is_blank() and it.char_count() <= 60, "Enter a name of up to 60 characters."

pub data Competition { name: Title, date: time.Date? }

// Someone's role in one competition. Whoever asks to join waits until a head setter lets them in.
pub table CrewRole | label: Str    | is_setter: Bool {
  waiting          | "Waiting"     | false
  tester           | "Tester"      | false
  setter           | "Setter"      | true
  head_setter      | "Head setter" | true
}

// Anyone can choose any name, so a head setter goes by the address, which has been confirmed.
pub data CrewMember { role: CrewRole, email: Text }

pub data CrewIndexes { person: store.Index<Text> }

pub CrewIndexes is store.Indexes<(Text, Text), CrewMember> {
  fn add_keys(edit self, key: (Text, Text), _member: CrewMember) { @person.add(key.1) }
}

pub type State {
  // By user id. Show these to others, and not email addresses.
  pub names: store.Table<Text, UserName> = store.Table(),
  pub competitions: store.Table<Text, Competition> = store.Table(),  // by id

  // By competition id and user id.
  pub crew: store.Table<(Text, Text), CrewMember, store.InMemory, CrewIndexes> = store.Table(),
}

pub State is store.Tables

pub fn State.role_in(self, competition_id: Str, user_id: Str) -> CrewRole? {
  // The rules and the code both call this, so only this claim would notice a mistake in it.
  claim result == @crew.row((competition_id, user_id))?.role

  @crew.get((competition_id, user_id))?.role
}

pub const database = saved_state.Database<State>.new()

// Users sign in with an email address that they've shown is theirs. Their session is in a cookie.
pub const store_options: saved_state.Options = saved_state.Options {
  members: members.Options {
    token_transport: :cookie,
    names: :confirmed_emails,
    // So that an admin who leaves can be removed by another.
    top_role: Role.admin.rank(),
  },
}

pub State is saved_state.Stored {
  keeps_members = true
  keeps_jobs = true
  staff_role = Role.staff.rank()  // The lowest rank for an export that takes `Staff`.

  // This runs after every change, whichever mutation, job or sign-up made it. If a rule is broken,
  // nothing is saved. state.tests breaks each one on purpose.
  fn rules(before: State, after: State, edit tx: Tx) {
    // A new table won't compile until it's listed here.
    State { names, competitions: _, crew: _ } = after

    only_own_name = names.all_changes(before.names, (member_id, _, _) => member_id == tx.user_id)
    tx.guard_rule(
      "only staff can set someone else's name",
      only_own_name or tx.role >= Role.staff.rank(),
    )

    crew_rules(before, after, edit tx)
  }
}

fn crew_rules(before: State, after: State, edit tx: Tx) {
  is_by_head = after.competitions.all_changes(before.competitions, (id, previous, _) => {
    previous is none or before.role_in(id, tx.user_id) == :head_setter
  })

  kept_by_head = tx.keeps_rule("only a head setter edits or deletes a competition", is_by_head)
  proved require kept_by_head

  // By themselves, someone can only ask to join, leave, or start a new competition.
  is_let_in = after.crew.all_changes(before.crew, ((id, person_id), _, member) => {
    needs_nobody = member is none or member?.role == :waiting or not before.competitions.has(id)
    before.role_in(id, tx.user_id) == :head_setter or (person_id == tx.user_id and needs_nobody)
  })

  kept_let_in = tx.keeps_rule("only a head setter lets someone in or changes a role", is_let_in)
  proved require kept_let_in

  // Whoever starts a competition, or removes one of its head setters, is its head setter afterward.
  starts_with_head = after.competitions.all_changes(before.competitions, (id, previous, _) => {
    previous is not none or after.role_in(id, tx.user_id) == :head_setter
  })

  stays_with_head = after.crew.all_changes(before.crew, ((id, _), previous, _) => {
    previous?.role != :head_setter
      or not after.competitions.has(id)
      or after.role_in(id, tx.user_id) == :head_setter
  })

  kept_head =
    tx.keeps_rule("a competition always has a head setter", starts_with_head and stays_with_head)
  proved require kept_head
}
