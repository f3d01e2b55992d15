fn Route.with_hard(self, required: List<HoldNumber>) -> Route {
  @with_plan(Plan { ..@plan, required }, [])
}

test "an answer lasts until one of the holds of its crossing moves" {
  answered = with_allowed(sample_route(), [1, 9, 8])
  log = [climbed([1, 9, 8]), climbed([1, 9, 8], version: 1)]
  expect with_moved(answered, 4).alerts(log).is_empty()
  expect with_moved(answered, 9).alerted(log) == [[1, 9, 8]]
}

test "an answer ends for good with the crossing that it was given for, wherever it has gone" {
  marked = with_verdict(sample_route(), [1, 3, 9, 7, 8], :to_fix, "cy").with_hard([2])
  expect with_moved(marked, 8).decisions() == ["2 by 1 3: to_fix by cy"]
  expect with_moved(marked, 9).decisions() == []
  expect with_moved(marked, 9).with_hard([4, 5, 6]).decisions() == []
}

test "an answer doesn't apply in a crossing that has changed since, but does again in its own" {
  marked = with_verdict(sample_route(), [1, 3, 9, 7, 8], :to_fix, "cy")
  moved = with_moved(marked, 1).with_hard([2])
  expect moved.decisions() == [] and moved.to_fix() == []
  expect moved.with_hard([4, 5, 6]).decisions() == ["4 5 6 by 3 9 7: to_fix by cy"]
}

test "where answers meet, a mark to fix wins, and the latest that wins gives the name" {
  (first, second) = (each(Verdict.to_fix, Verdict.allowed), each(Verdict.to_fix, Verdict.allowed))
  apart = with_verdict(sample_route().with_hard([4, 6]), [1, 3, 5, 7, 8], first, "ann")
  met = with_verdict(apart, [1, 3, 5, 6, 8], second, "cy").with_hard([4])
  expect met.decisions() == match (first, second) {
    (:to_fix, :allowed) => ["4 by 3 5: to_fix by ann"]
    else => ["4 by 3 5: {second.name} by cy"]
  }
}

test "answering again replaces the answer of a method that has no attempt left" {
  marked = with_verdict(sample_route().with_hard([4]), [1, 3, 5, 6, 8], :to_fix, "cy")
  allowed = with_verdict(marked, [1, 3, 5, 7, 8], :allowed, "ann")
  expect allowed.decisions() == ["4 by 3 5: allowed by ann"]

  // The new answer follows both, and the one that now skips hold 6 too isn't covered.
  expect allowed.with_hard([4, 6]).decisions() == ["4 by 3 5: allowed by ann"]
}
