// Posting an attempt, and withdrawing one.
import calls
import server/backend { Tx, User }
import server/private_rows { Private }
import ../share/sequences { HoldNumber, Sequence }
import ./access
import ./route { Attempt }
import ./state { State }
import ./wall { Note, Version, Wall }

// A route's page shows all of its attempts at once.
const max_attempts = 1_000

// What a tester is told about the attempt that they've posted. One that's `out_of_date` names the
// holds that have changed since it was climbed.
pub type Outcome = new_method | known_method | out_of_date(holds: List<HoldNumber>)

// `version` is the wall that the tester climbed. If that's an old one, the attempt is still kept,
// and counts only if none of its holds has changed since.
export mutation post(
  user: User,
  edit db: State,
  edit tx: Tx,
  route_id: Text,
  version: Version,
  sequence: Text,
  comment: Note,
) -> Outcome {
  claim if succeeds {
    saves_as_sent(old db, db, user.id, route_id, version, sequence, comment)
  }

  claim if succeeds { is_judged_truly(db, route_id, version, sequence, result) }
  claim if may_post(old db, user.id, route_id, version, sequence) { succeeds }

  viewer = access.route_viewer(db, user, route_id)
  wall = access.outline(db, viewer, route_id).wall
  if db.attempts.count_under(route_id) >= max_attempts {
    fail calls.invalid("This route's log is full, with {max_attempts.with_commas()} attempts.")
  }

  used = climbed_on(wall, version, sequence)
  attempt = Attempt { tester_id: user.id, sequence: used, version, comment, at: tx.now }
  db.attempts.insert((route_id, tx.new_id()), Private(viewer.competition_id, attempt))
  if not wall.still_counts(version, used) { return :out_of_date(wall.changed_since(version, used)) }

  log = access.log(db, viewer, route_id) else panic("they've posted, so they may see the log")
  alike = log.attempts.count((_, other) => other.sequence == used and log.route.counts(other))
  if alike > 1 { :known_method } else { :new_method }
}

// Posts an attempt with no comment. It's a call of its own, since a page takes one that's just like
// an unanswered call for another try of that. It claims just what `post` does.
export mutation repeat(
  user: User,
  edit db: State,
  edit tx: Tx,
  route_id: Text,
  version: Version,
  sequence: Text,
) -> Outcome {
  claim if succeeds {
    saves_as_sent(old db, db, user.id, route_id, version, sequence, "")
  }

  claim if succeeds { is_judged_truly(db, route_id, version, sequence, result) }
  claim if may_post(old db, user.id, route_id, version, sequence) { succeeds }

  post(user, edit db, edit tx, route_id, version, sequence, "")
}

// One attempt is saved, in the caller's name and with the holds and the version that were sent.
spec fn saves_as_sent(
  before: State,
  after: State,
  user_id: Str,
  route_id: Str,
  version: Version,
  typed: Str,
  comment: Str,
) -> Bool {
  any id: Text {
    after.saved_attempt(route_id, id) is some(saved)
      and saved.sequence == sequences.holds_in(typed)
      and saved.version == version
      and saved.comment == comment
      and saved.tester_id == user_id
      and after.attempts.row((route_id, id))?.owner == before.routes.row(route_id)?.owner
      and after.attempts.differs_only_at(before.attempts, (route_id, id))
  }
}

// Its holds were on the wall then, and the tester is told exactly if it doesn't count.
spec fn is_judged_truly(
  db: State,
  route_id: Str,
  version: Version,
  typed: Str,
  told: Outcome,
) -> Bool {
  holds = sequences.holds_in(typed)
  db.saved_route(route_id) is some(route)
    and version <= route.wall.version()
    and route.wall.first_missing(version, holds) is none
    and (told is :out_of_date(_)) == not route.wall.still_counts(version, holds)
}

// This asks nothing of how old the version is, so an attempt isn't refused for being from an old
// screen.
spec fn may_post(db: State, user_id: Str, route_id: Str, version: Version, typed: Str) -> Bool {
  stored = db.routes.row(route_id) else return false
  route = db.saved_route(route_id) else return false
  db.role_in(stored.owner, user_id) is some(:tester | :setter | :head_setter)
    and db.attempts.count_under(route_id) < 1_000
    and is_possible(route.wall, version, typed)
}

// There has been such a wall, and these holds were all on it.
spec fn is_possible(wall: Wall, version: Version, typed: Str) -> Bool {
  version <= wall.version()
    and sequences.parse(typed) returns used
    and wall.first_missing(version, used) is none
}

fn climbed_on(wall: Wall, version: Version, typed: Str) -> Sequence {
  claim succeeds == is_possible(wall, version, typed)

  // An attempt on a version that's still to come would outlast the changes before it.
  if version > wall.version() {
    fail calls.invalid("This page is mixed up. Reload it and try again.")
  }

  used = sequences.parse(typed) catch unreadable {
    fail calls.invalid(unreadable.message, field: "sequence")
  }

  if wall.first_missing(version, used) is some(hold) {
    reason = if version == wall.version() { "isn't on the wall" } else { "wasn't on the wall then" }
    fail calls.invalid("Hold {hold} {reason}.", field: "sequence")
  }

  used
}

// An attempt is never edited, so its id says exactly what the tester saw.
export mutation withdraw(user: User, edit db: State, route_id: Text, id: Text) {
  access.permit_withdrawing(db, access.route_viewer(db, user, route_id), route_id, id)
  db.attempts.remove((route_id, id))
}
