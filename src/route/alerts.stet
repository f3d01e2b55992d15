// The bypasses that a route's page lists, and which of them have alerts.
part of route

// The bypasses that the route's page lists, each with its methods. One to fix that has no attempt
// left has the methods that were marked.
pub fn Route.listed(self, attempts: [Attempt]) -> Map<Bypass, List<Sequence>> {
  claim every bypass, methods in result {
    not methods.is_empty() and every method in methods {
      @plan.bypass_of(method) == bypass
        and (is_known(self, attempts, method) or awaits_fix(self, method))
    }
  }

  claim every sequence: Sequence {
    if @plan.bypass_of(sequence) is some(bypass) {
      (if awaits_fix(self, sequence) { result.has(bypass) })
        and if is_known(self, attempts, sequence) {
          result.get(bypass) is some(methods) and methods.has(sequence)
        }
    }
  }

  claim every bypass: Bypass {
    if verdict_on(self, bypass) == :to_fix { result.has(bypass) }
  }

  claim every _, methods in result { has_no_repeats(methods) }

  var listed = @plan.gather(@sequences(attempts))
  spec climbed = listed
  for bypass, marked in @plan.gather(@to_fix()) {
    invariant every kept, methods in climbed { listed.get(kept) == methods }

    if not listed.has(bypass) { listed[bypass] = marked }
  }

  listed
}

// The bypasses that have an attempt that counts and no answer that stands, with their methods.
pub fn Route.alerts(self, attempts: [Attempt]) -> Map<Bypass, List<Sequence>> {
  claim every bypass: Bypass {
    result.has(bypass) == (is_climbed(self, attempts, bypass) and verdict_on(self, bypass) is none)
  }

  claim every bypass, methods in result {
    not methods.is_empty() and every method in methods { @plan.bypass_of(method) == bypass }
  }

  standing = @standing_answers()
  climbed = @plan.gather(@sequences(attempts))
  prove every bypass, methods in climbed {
    is_known(self, attempts, methods[0]) and @plan.bypass_of(methods[0]) == bypass
  }

  prove every bypass: Bypass { climbed.has(bypass) == is_climbed(self, attempts, bypass) }
  prove every bypass, methods in climbed {
    every method in methods { @plan.bypass_of(method) == bypass }
  }

  climbed.filter((bypass, _) => not standing.has(bypass))
}

// This bypass has an attempt that counts.
spec fn is_climbed(route: Route, attempts: [Attempt], bypass: Bypass) -> Bool {
  any attempt in attempts {
    route.counts(attempt) and route.plan.bypass_of(attempt.sequence) == bypass
  }
}

// Whoever posts a known method again, and from whichever screen, the alerts stay as they were.
pub proof fn repeat_raises_no_alert(
  route: Route,
  log: [Attempt],
  longer: [Attempt],
  repeat: Attempt,
) {
  require longer == log + [repeat] and is_known(route, log, repeat.sequence)
  claim every bypass: Bypass {
    route.alerts(longer).has(bypass) == route.alerts(log).has(bypass)
  }
}

// Nor does another method by a known bypass change them, whether or not that has been answered.
pub proof fn joining_raises_no_alert(
  route: Route,
  log: [Attempt],
  longer: [Attempt],
  joiner: Attempt,
  known: Bypass,
) {
  require longer == log + [joiner] and route.plan.bypass_of(joiner.sequence) == known
  require is_climbed(route, log, known) or verdict_on(route, known) is not none
  claim every bypass: Bypass {
    route.alerts(longer).has(bypass) == route.alerts(log).has(bypass)
  }
}
