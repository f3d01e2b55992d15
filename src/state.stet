// What the server saves, and the rules that it follows. Rows are held in memory, and each change is
// synced to a log on disk before the reply is sent.
import time
import server/members
import server/private_rows { Private }
import server/saved_state { Tx }
import server/store
import ./roles { Role }
import ./route { Attempt, Route }
import ./rules

// A form shows the message that follows each `where`.
pub type UserName = Text
  where not it.is_blank() and it.char_count() <= 100, "Enter a name of up to 100 characters."

pub type CompetitionName = Text
  where not it.is_blank() and it.char_count() <= 60, "Enter a name of up to 60 characters."

pub data Competition { name: CompetitionName, date: time.Date? }

// Someone's role in one competition. Whoever asks to join waits until a head setter lets them in.
pub table CrewRole | label: Str {
  waiting          | "Waiting"
  tester           | "Tester"
  setter           | "Setter"
  head_setter      | "Head setter"
}

// Anyone can choose any name, so a head setter goes by the address, which has been confirmed.
pub data CrewMember { role: CrewRole, email: Text }

pub data CrewIndexes { person: store.Index<Text> }

pub CrewIndexes is store.Indexes<(Text, Text), CrewMember> {
  fn add_keys(edit self, key: (Text, Text), _member: CrewMember) { @person.add(key.1) }
}

pub data RouteIndexes { competition: store.Index<Text> }

pub RouteIndexes is store.Indexes<Text, Private<Route>> {
  fn add_keys(edit self, _id: Text, stored: Private<Route>) { @competition.add(stored.owner) }
}

// A private row's owner is its competition. access.stet opens it only for that competition's crew.
pub type State {
  // By user id. Show these to others, and not email addresses.
  pub names: store.Table<Text, UserName> = store.Table(),
  pub competitions: store.Table<Text, Competition> = store.Table(),  // by id

  // By competition id and user id.
  pub crew: store.Table<(Text, Text), CrewMember, store.InMemory, CrewIndexes> = store.Table(),

  // By id.
  pub routes: store.Table<Text, Private<Route>, store.InMemory, RouteIndexes> = store.Table(),

  // By route id and id, so a route's attempts are together, oldest first.
  pub attempts: store.Table<(Text, Text), Private<Attempt>> = store.Table(),
}

pub State is store.Tables

pub fn State.role_in(self, competition_id: Str, user_id: Str) -> CrewRole? {
  // The rules and the code both call this, so only this claim would notice a mistake in it.
  claim result == @crew.row((competition_id, user_id))?.role

  @crew.get((competition_id, user_id))?.role
}

// What's saved, whoever is asking. Only a claim can call these two.
pub spec fn State.saved_route(self, id: Str) -> Route? {
  stored = try @routes.row(id)
  stored.read(private_rows.read_as(stored.owner))
}

pub spec fn State.saved_attempt(self, route_id: Str, id: Str) -> Attempt? {
  stored = try @attempts.row((route_id, id))
  stored.read(private_rows.read_as(stored.owner))
}

// Their attempts go with them.
pub fn State.remove_routes(edit self, ids: [Text]) {
  for done, id in ids {
    // Only the routes so far have gone, and only their attempts.
    invariant every other: Text {
      if ids[..done].has(other) {
        @routes.row(other) is none
      } else {
        identical(@routes.row(other), (old self).routes.row(other))
      }
    }

    invariant every key: (Text, Text) {
      identical(@attempts.row(key), (old self).attempts.row(key))
        or (@attempts.row(key) is none and ids[..done].has(key.0))
    }

    invariant every key: (Text, Text) {
      if ids[..done].has(key.0) { @attempts.row(key) is none }
    }

    _ = @attempts.remove_range(:under(id))
    @routes.remove(id)
  }
}

pub const database = saved_state.Database<State>.new()

// Users sign in with an email address that they've shown is theirs. Their session is in a cookie.
pub const store_options: saved_state.Options = saved_state.Options {
  members: members.Options {
    token_transport: :cookie,
    names: :confirmed_emails,
    // So that an admin who leaves can be removed by another.
    top_role: Role.admin.rank(),
  },
}

pub State is saved_state.Stored {
  keeps_members = true
  keeps_jobs = true
  staff_role = Role.staff.rank()  // The lowest rank for an export that takes `Staff`.

  // This runs after every change, whichever mutation, job or sign-up made it. If a rule is broken,
  // nothing is saved. state.tests breaks each one on purpose.
  fn rules(before: State, after: State, edit tx: Tx) {
    // A new table won't compile until it's listed here.
    State { names, competitions: _, crew: _, routes: _, attempts: _ } = after

    only_own_name = names.all_changes(before.names, (member_id, _, _) => member_id == tx.user_id)
    tx.guard_rule(
      "only staff can set someone else's name",
      only_own_name or tx.role >= Role.staff.rank(),
    )

    kept_competitions = tx.keeps_rule(
      "only a head setter edits or deletes a competition",
      rules.heads_change_competitions(before, after, tx.user_id),
    )
    proved require kept_competitions

    kept_roles = tx.keeps_rule(
      "only a head setter lets someone in or changes a role",
      rules.heads_give_roles(before, after, tx.user_id),
    )
    proved require kept_roles

    kept_head = tx.keeps_rule(
      "a competition always has a head setter",
      rules.a_head_remains(before, after, tx.user_id),
    )
    proved require kept_head

    kept_routes = tx.keeps_rule(
      "only its competition's setters set, change or delete a route",
      rules.setters_change_routes(before, after, tx.user_id),
    )
    proved require kept_routes

    kept_owners = tx.keeps_rule(
      "a route is set in its setter's name, and only they or a head setter delete it",
      rules.routes_stay_their_setters(before, after, tx.user_id),
    )
    proved require kept_owners

    kept_tidy = tx.keeps_rule(
      "a route that's deleted leaves no attempts",
      rules.attempts_go_with_their_route(before, after),
    )
    proved require kept_tidy

    kept_history = tx.keeps_rule(
      "a route's record of changed holds is never rewritten",
      rules.walls_keep_their_record(before, after),
    )
    proved require kept_history

    kept_small = tx.keeps_rule(
      "a route never grows past 500 changes or 1,000 answers",
      rules.routes_stay_small(before, after),
    )
    proved require kept_small

    kept_answers =
      tx.keeps_rule("a saved answer is never removed", rules.answers_are_kept(before, after))
    proved require kept_answers

    kept_verdicts = tx.keeps_rule(
      "editing a route or changing a hold leaves every answer as it was",
      rules.edits_leave_answers_alone(before, after),
    )
    proved require kept_verdicts

    kept_answerers = tx.keeps_rule(
      "a setter answers one bypass at a time, in their own name",
      rules.setters_give_own_answers(before, after, tx.user_id),
    )
    proved require kept_answerers

    kept_bypasses = tx.keeps_rule(
      "an answer is for the skipped holds, the crossing and the wall as they are when it's given",
      rules.answers_are_for_their_bypass(before, after),
    )
    proved require kept_bypasses

    kept_authors = tx.keeps_rule(
      "only the crew post attempts, in their own names, on a wall that there has been",
      rules.crew_post_own_attempts(before, after, tx.user_id),
    )
    proved require kept_authors

    kept_attempts = tx.keeps_rule(
      "an attempt is never edited, and only its tester withdraws it",
      rules.attempts_stay_as_posted(before, after, tx.user_id),
    )
    proved require kept_attempts
  }
}
