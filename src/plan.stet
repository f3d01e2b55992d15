// The way that a route is meant to be climbed, which of its required holds a climber skipped, and
// how they got past those.
import ../share/sequences { HoldNumber, Sequence }

// `required` has the holds of the hard section.
pub data Plan { sequence: Sequence, required: List<HoldNumber> }
  where not required.is_empty() and required.all(hold => sequence.has(hold))

pub fn Plan.start(self) -> HoldNumber { @sequence[0] }
pub fn Plan.top(self) -> HoldNumber { @sequence[@sequence.size - 1] }

pub fn Plan.is_topped_by(self, used: Sequence) -> Bool { used[used.size - 1] == @top() }

// Each of the plan's holds once, in the order that it first comes to them.
pub fn Plan.holds(self) -> List<HoldNumber> {
  claim every hold: HoldNumber { result.has(hold) == @sequence.has(hold) }
  claim every i in 0..result.size {
    every j in 0..i { result[i] != result[j] }
  }

  var holds = List<HoldNumber>()
  for hold in @sequence {
    if not holds.has(hold) { holds.push(hold) }
  }

  holds
}

// Whether the climber got past this hold without using it. Someone who falls hasn't left out the
// holds above them.
pub fn Plan.is_left_out(self, hold: HoldNumber, used: Sequence) -> Bool {
  claim result == (not used.has(hold) and got_past(self, used, hold))

  position = @sequence.find(hold) else return false
  if used.has(hold) { return false }
  @is_topped_by(used) or used.any(other => @sequence.find(other) is some(at) and at > position)
}

// The required holds that were skipped. If there are any, the sequence is a shortcut.
pub fn Plan.skipped(self, used: Sequence) -> List<HoldNumber> {
  claim every hold: HoldNumber {
    result.has(hold) == (@required.has(hold) and not used.has(hold) and got_past(self, used, hold))
  }

  // Nobody reaches the top without a required hold and goes unnoticed.
  claim if used.last() == @sequence.last() {
    every hold in @required { used.has(hold) or result.has(hold) }
  }

  // Nobody is said to have skipped a hold by following the plan until they fell.
  claim if used.size <= @sequence.size
      and used == @sequence[..used.size]
      and used.last() != @sequence.last() {
    result.is_empty()
  }

  @holds().filter(hold => @required.has(hold) and @is_left_out(hold, used))
}

// One way round some required holds, which any number of methods may take. `crossing` is the
// stretch of the climb that gets past them.
pub data Bypass { crossing: List<HoldNumber>, skipped: List<HoldNumber> }

// Such as "4 5 6 by 3 9 7". It stays the same if an edit only reorders the skipped holds.
pub fn Bypass.name(self) -> Text {
  "{sequences.write(@skipped.sorted())} by {sequences.write(@crossing)}"
}

// The shortcuts among these methods, under their bypasses, all in the order that they came.
pub fn Plan.gather(self, methods: [Sequence]) -> Map<Bypass, List<Sequence>> {
  var gathered = Map<Bypass, List<Sequence>>()
  for method in methods {
    if @bypass_of(method) is some(bypass) { gathered.get_or_insert(bypass, []).push(method) }
  }

  gathered
}

// Returns none if the sequence isn't a shortcut.
pub fn Plan.bypass_of(self, used: Sequence) -> Bypass? {
  skipped = @skipped(used)
  places = skipped.filter_map(hold => @sequence.find(hold))
  Bypass { crossing: @crossing(used, try places.min(), try places.max()), skipped }
}

// The stretch of a climb that gets past the plan's places from `first` to `last`.
fn Plan.crossing(self, used: Sequence, first: Int, last: Int) -> List<HoldNumber> {
  end = used.find_where(hold => @sequence.find(hold) is some(at) and at > last) else used.size - 1
  launch =
    used[..end].find_last_where(hold => @sequence.find(hold) is some(at) and at < first) else 0
  planned = used[..launch].find_last_where(hold => @sequence.has(hold))
  start = if planned is some(at) { at + 1 } else { 0 }
  used[start..end + 1]
}

// The climber ended on the top, or used a hold that the plan first comes to after this one.
pub spec fn got_past(plan: Plan, used: Sequence, hold: HoldNumber) -> Bool {
  holds = plan.sequence
  (used.last() == holds.last() and holds.has(hold)) or any at in 0..holds.size {
    used.has(holds[at]) and not holds[..at].has(holds[at]) and holds[..at].has(hold)
  }
}
