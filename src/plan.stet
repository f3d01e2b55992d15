// The way that a route is meant to be climbed, which of its required holds a climber skipped, and
// how they got past those.
import ../share/bypasses { Bypass }
import ../share/sequences { HoldNumber, Sequence }

// `required` has the holds of the hard section.
pub data Plan { sequence: Sequence, required: List<HoldNumber> }
  where not required.is_empty() and required.all(hold => sequence.has(hold))

pub fn Plan.start(self) -> HoldNumber { @sequence[0] }
pub fn Plan.top(self) -> HoldNumber { @sequence[@sequence.size - 1] }

pub fn Plan.is_topped_by(self, used: Sequence) -> Bool { used[used.size - 1] == @top() }

// Each of the plan's holds once, in the order that it first comes to them.
pub fn Plan.holds(self) -> List<HoldNumber> {
  claim result.size <= @sequence.size
  claim every hold: HoldNumber { result.has(hold) == @sequence.has(hold) }
  claim every i in 0..result.size {
    every j in 0..i { result[i] != result[j] }
  }

  var holds = List<HoldNumber>()
  for hold in @sequence {
    if not holds.has(hold) { holds.push(hold) }
  }

  holds
}

// Whether the climber got past this hold without using it. Someone who falls hasn't left out the
// holds above them.
pub fn Plan.is_left_out(self, hold: HoldNumber, used: Sequence) -> Bool {
  claim result == (not used.has(hold) and got_past(self, used, hold))

  position = @sequence.find(hold) else return false
  if used.has(hold) { return false }
  @is_topped_by(used) or used.any(other => @sequence.find(other) is some(at) and at > position)
}

// The required holds that were skipped. If there are any, the sequence is a shortcut.
pub fn Plan.skipped(self, used: Sequence) -> List<HoldNumber> {
  claim every hold: HoldNumber {
    result.has(hold) == (@required.has(hold) and not used.has(hold) and got_past(self, used, hold))
  }

  // Nobody reaches the top without a required hold and goes unnoticed.
  claim if used.last() == @sequence.last() {
    every hold in @required { used.has(hold) or result.has(hold) }
  }

  // Nobody is said to have skipped a hold by following the plan until they fell.
  claim if used.size <= @sequence.size
      and used == @sequence[..used.size]
      and used.last() != @sequence.last() {
    result.is_empty()
  }

  @holds().filter(hold => @required.has(hold) and @is_left_out(hold, used))
}

// The shortcuts among these methods, under their bypasses, all in the order that they came.
pub fn Plan.gather(self, methods: [Sequence]) -> Map<Bypass, List<Sequence>> {
  // Every shortcut is in exactly one bypass, which is its own, and no bypass is empty.
  claim every bypass: Bypass {
    every method: Sequence {
      (result.get(bypass) is some(found) and found.has(method))
        == (methods.has(method) and @bypass_of(method) == bypass)
    }
  }

  claim every _, found in result { not found.is_empty() }
  claim if has_no_repeats(methods) {
    every _, found in result { has_no_repeats(found) }
  }

  var gathered = Map<Bypass, List<Sequence>>()
  for method in methods {
    if @bypass_of(method) is some(bypass) { gathered.get_or_insert(bypass, []).push(method) }
  }

  gathered
}

// Returns none if the sequence isn't a shortcut.
pub fn Plan.bypass_of(self, used: Sequence) -> Bypass? {
  claim never panics
  claim terminates
  claim (result is none) == @skipped(used).is_empty()
  claim if result is some(bypass) {
    bypass.skipped == @skipped(used) and is_crossing(self, used, bypass.skipped, bypass.crossing)
  }

  skipped = @skipped(used)
  places = skipped.filter_map(hold => @sequence.find(hold))
  (first, last) = (try places.min(), try places.max())
  prove every hold: HoldNumber {
    is_above(self, skipped, hold) == (@sequence.find(hold) is some(at) and at > last)
  }

  prove every hold: HoldNumber {
    is_below(self, skipped, hold) == (@sequence.find(hold) is some(at) and at < first)
  }

  end = used.find_where(hold => @sequence.find(hold) is some(at) and at > last) else used.size - 1
  launch =
    used[..end].find_last_where(hold => @sequence.find(hold) is some(at) and at < first) else 0
  planned = used[..launch].find_last_where(hold => @sequence.has(hold))
  start = if planned is some(at) { at + 1 } else { 0 }
  prove is_first_above(self, used, skipped, end)
  prove is_nearest_below(self, used, skipped, launch, end)
  prove takes_in_spares(self, used, start, launch)
  Bypass { crossing: used[start..end + 1], skipped }
}

// This is the stretch of the climb that gets past the skipped holds.
spec fn is_crossing(
  plan: Plan,
  used: Sequence,
  skipped: [HoldNumber],
  crossing: [HoldNumber],
) -> Bool {
  any end in 0..used.size {
    is_first_above(plan, used, skipped, end) and any launch in 0..=end {
      is_nearest_below(plan, used, skipped, launch, end) and any start in 0..=launch {
        takes_in_spares(plan, used, start, launch) and crossing == used[start..end + 1]
      }
    }
  }
}

// `end` is the climb's first hold that's later than all the skipped ones, or else its last.
spec fn is_first_above(plan: Plan, used: Sequence, skipped: [HoldNumber], end: Int) -> Bool {
  (end == used.size - 1 or is_above(plan, skipped, used[end]))
    and every i in 0..end { not is_above(plan, skipped, used[i]) }
}

// `launch` is the nearest hold before `end` that's earlier than them all, or else the climb's
// first.
spec fn is_nearest_below(
  plan: Plan,
  used: Sequence,
  skipped: [HoldNumber],
  launch: Int,
  end: Int,
) -> Bool {
  (launch == 0 or (launch < end and is_below(plan, skipped, used[launch])))
    and every i in launch + 1..end { not is_below(plan, skipped, used[i]) }
}

// `start` takes in all the holds outside the plan that come straight before `launch`.
spec fn takes_in_spares(plan: Plan, used: Sequence, start: Int, launch: Int) -> Bool {
  (start == 0 or plan.sequence.has(used[start - 1]))
    and every i in start..launch { not plan.sequence.has(used[i]) }
}

spec fn is_above(plan: Plan, skipped: [HoldNumber], hold: HoldNumber) -> Bool {
  every other in skipped { comes_before(plan, other, hold) }
}

spec fn is_below(plan: Plan, skipped: [HoldNumber], hold: HoldNumber) -> Bool {
  every other in skipped { comes_before(plan, hold, other) }
}

// The plan has both holds, and first comes to them in this order.
spec fn comes_before(plan: Plan, earlier: HoldNumber, later: HoldNumber) -> Bool {
  plan.sequence.find(earlier) is some(low)
    and plan.sequence.find(later) is some(high)
    and low < high
}

// The climber ended on the top, or used a hold that the plan first comes to after this one.
pub spec fn got_past(plan: Plan, used: Sequence, hold: HoldNumber) -> Bool {
  holds = plan.sequence
  (used.last() == holds.last() and holds.has(hold)) or any at in 0..holds.size {
    used.has(holds[at]) and not holds[..at].has(holds[at]) and holds[..at].has(hold)
  }
}

pub spec fn has_no_repeats(methods: [Sequence]) -> Bool {
  every i in 0..methods.size {
    every j in 0..i { methods[i] != methods[j] }
  }
}
