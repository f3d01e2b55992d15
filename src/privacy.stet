// Proves that the calls about a route tell an outsider nothing. Nothing calls this code.
import calls { CallError, Edit, Seen }
import server/backend { Tx, User }
import ../share/bypasses { SeenBypass, Verdict }
import ../share/spots { Spot }
import ./access { no_route }
import ./attempts
import ./holds { SeenHold }
import ./route_page
import ./setting { RouteDetails, SeenRoute }
import ./shortcuts
import ./state { State }
import ./wall { Note, Version }

// Every call that names a route, with its arguments. Add a case for each new one.
pub type RouteCall =
  | get(Text)
  | editable(Text)
  | update(Text, Edit<RouteDetails>)
  | delete(Seen<SeenRoute>)
  | change(Text, Seen<SeenHold>, Spot?, Note)
  | post(Text, Version, Text, Note)
  | repeat(Text, Version, Text)
  | withdraw(Text, Text)
  | answer(Text, Seen<SeenBypass>, Verdict)

// Someone who isn't on a route's crew gets the very refusal that they'd get if there were no such
// route. So these calls don't tell them that it exists, or anything about it.
pub fn outsider_is_told_of_no_route(
  user: User,
  edit db: State,
  edit tx: Tx,
  call: RouteCall,
) -> ProofOnly<Bool> fails nothing {
  claim result

  make_call(user, edit db, edit tx, call) catch refusal {
    is_usual = refusal is CallError(told) and told == calls.not_found(no_route)
    return proof_only(is_usual or is_from_the_crew(call, old db, user))
  }

  proof_only(is_from_the_crew(call, old db, user))
}

fn make_call(user: User, edit db: State, edit tx: Tx, call: RouteCall) {
  claim is_from_the_crew(call, old db, user)
    or (fails CallError(told) and told == calls.not_found(no_route))

  match call {
    :get(id) => _ = route_page.get(user, db, id)
    :editable(id) => _ = setting.editable(user, db, id)
    :update(id, change) => _ = setting.update(user, edit db, id, change)
    :delete(seen) => setting.delete(user, edit db, seen)
    :change(id, seen, to, note) => holds.change(user, edit db, edit tx, id, seen, to, note)
    :post(id, version, typed, comment) =>
      _ = attempts.post(user, edit db, edit tx, id, version, typed, comment)
    :repeat(id, version, typed) => _ = attempts.repeat(user, edit db, edit tx, id, version, typed)
    :withdraw(id, attempt_id) => attempts.withdraw(user, edit db, id, attempt_id)
    :answer(id, seen, verdict) => shortcuts.answer(user, edit db, id, seen, verdict)
  }
}

spec fn is_from_the_crew(call: RouteCall, db: State, user: User) -> Bool {
  route_id = match call {
    :get(id) | :editable(id) | :update(id, _) | :change(id, _, _, _) => id
    :post(id, _, _, _) | :repeat(id, _, _) | :withdraw(id, _) | :answer(id, _, _) => id
    :delete(seen) => seen.value.id
  }

  db.routes.row(route_id) is some(stored)
    and db.role_in(stored.owner, user.id) is some(:tester | :setter | :head_setter)
}
