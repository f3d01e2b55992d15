// A way round a route's hard section, and what a setter may decide about one.
//
// There are three tests of whether two are the same.
// - Methods and answers are gathered by `Bypass`, which is a crossing and its skipped holds.
// - An open page orders its cards by `SeenBypass`, which adds when the crossing last changed.
// - Toasts go by an alert's id, which adds the edits that renewed it (src/route/alert_ids.stet).
import ./sequences { HoldNumber }

// One way round some required holds, which any number of methods may take. `crossing` is the
// stretch of the climb that gets past them.
pub data Bypass { crossing: List<HoldNumber>, skipped: List<HoldNumber> }

pub type Verdict = to_fix | allowed

// All that a setter's answer depends on, which they pass back with it. A method that joins changes
// none of it. `since` is the version in which the crossing's holds took their places.
pub data SeenBypass {
  crossing: List<HoldNumber>,
  skipped: List<HoldNumber>,
  since: Size,
  verdict: Verdict?,
}

pub fn SeenBypass.bypass(self) -> Bypass { Bypass { crossing: @crossing, skipped: @skipped } }

pub fn SeenBypass.without_verdict(self) -> SeenBypass { SeenBypass { ..self, verdict: none } }
