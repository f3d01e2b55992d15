// What makes an alert the same one. A setter's page shows a toast for each id that's new to it, so
// an id lasts whichever methods and attempts its bypass gets or loses. It changes when a hold in
// the crossing does, and when an edit *renews* it.
part of route

// It's a short hash, since a page is sent every open alert's, and a crossing may have 150 holds.
pub fn Route.alert_id(self, route_id: Str, bypass: Bypass) -> Text {
  (key, since) = (renewal_key(bypass), @wall.settled_since(bypass.crossing))
  in_full: Text = "{route_id} {since}: {key} #{@renewals.get(key) else 0}"
  codec.hex(sha256.sha256(in_full)[..8])
}

// Such as "4 5 6 by 3 9 7". It stays the same if an edit only reorders the skipped holds. Routes
// are saved with these keys, so don't reword it.
fn renewal_key(bypass: Bypass) -> Text {
  "{sequences.write(bypass.skipped.sorted())} by {sequences.write(bypass.crossing)}"
}

// An edit renews each bypass that it moves a method into or out of, unless that has an alert both
// before and after. Otherwise an alert that one edit ends and another brings back would get its old
// id, and no setter would be told.
pub fn Route.with_plan(self, plan: Plan, attempts: [Attempt]) -> Route {
  claim result == Route { ..self, plan, renewals: result.renewals }

  var edited = Route { ..self, plan }
  shifts = @shifts_to(plan, attempts)
  alerted_throughout = @alerted_keys(attempts).intersection(edited.alerted_keys(attempts))
  for key in joined_or_left(shifts) {
    if not alerted_throughout.has(key) { edited.renewals.increment(key) }
  }

  forget_gone(edit edited.renewals, shifts)
  edited
}

// The keys of the bypasses that a method is in before an edit and after it, if it's a shortcut.
data Shift { from: Text?, to: Text? }

// There's one for each method that has an attempt that counts, or an answer that hasn't ended.
fn Route.shifts_to(self, plan: Plan, attempts: [Attempt]) -> List<Shift> {
  answered = @answers.filter(answer => not @has_ended(answer)).map(answer => answer.sequence)
  Set.of(@sequences(attempts) + answered).keys().map(method => Shift {
    from: @plan.bypass_of(method).map(renewal_key),
    to: plan.bypass_of(method).map(renewal_key),
  })
}

fn joined_or_left(shifts: [Shift]) -> Set<Text> {
  var keys = Set<Text>()
  for shift in shifts {
    if shift.from != shift.to { keys.extend([shift.from, shift.to].filter_map(key => key)) }
  }

  keys
}

fn Route.alerted_keys(self, attempts: [Attempt]) -> Set<Text> {
  Set.of(@alerts(attempts).map((bypass, _) => renewal_key(bypass)))
}

// That's enough for every attempt in a full log to have left one bypass for another.
const max_renewals = 2_000

// Past that limit, bypasses that have no method now are forgotten. That only matters to a page
// that's still open when one comes back.
fn forget_gone(edit renewals: Map<Text, Int>, shifts: [Shift]) {
  if renewals.size <= max_renewals { return }
  in_use = Set.of(shifts.filter_map(shift => shift.to))
  renewals.retain((key, _) => in_use.has(key))
}
