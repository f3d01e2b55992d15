// A way round a route's hard section, and what a setter may decide about one.
import ./sequences { HoldNumber }

// One way round some required holds, which any number of methods may take. `crossing` is the
// stretch of the climb that gets past them.
pub data Bypass { crossing: List<HoldNumber>, skipped: List<HoldNumber> }

pub type Verdict = to_fix | allowed

// All that a setter's answer depends on, which they pass back with it. A method that joins changes
// none of it. `since` is the version in which the crossing's holds took their places.
pub data SeenBypass {
  crossing: List<HoldNumber>,
  skipped: List<HoldNumber>,
  since: Size,
  verdict: Verdict?,
}

pub fn SeenBypass.bypass(self) -> Bypass { Bypass { crossing: @crossing, skipped: @skipped } }
