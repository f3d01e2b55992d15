// One method: how it differs from the plan, and who climbed it.
import avatar { Avatar }
import calls
import icons { Icon }
import widgets/dialog
import widgets/relative_time { RelativeTime }
import ../../share/sequences
import ../../src/attempts
import ../../src/findings { SeenBypass, ShownAttempt, ShownMethod }
import ../../src/route { Verdict }
import ../../src/shortcuts
import ./steps { Steps }
import ./wording

pub view MethodCard(
  route_id: Text,
  may_answer: Bool,
  method: ShownMethod,
  is_drawn: Bool,
  on.draw,
) {
  live summary = steps.summary(method)

  <article
    class="card stack method"
    class.shortcut={method.bypass is not none}
    class.drawn={is_drawn}
  >
    <div class="heading">
      <div class="row">
        <h3>{title(method)}</h3>
        <span class="muted tally">{tally(method)}</span>
      </div>
      <button
        class="ghost small"
        aria-label="Draw {sequences.write(method.sequence)} on the wall"
        aria-pressed={is_drawn}
        on.click={on.draw()}
      >
        <Icon name={icons.route}/>
        if is_drawn { "Drawn" } else { "Draw" }
      </button>
    </div>
    <Steps steps={method.steps}/>
    if not @summary.is_empty() { <p class="muted summary">{@summary}</p> }
    <ul class="attempts">
      for attempt in method.attempts {
        <li><AttemptLine route_id={route_id} attempt={attempt}/></li>
      }
    </ul>
    if method.bypass is some(bypass) {
      <Decision
        route_id={route_id}
        bypass={bypass}
        answered_by={method.answered_by else ""}
        may_answer={may_answer}
      />
    }
  </article>
}

view Decision(route_id: Text, bypass: SeenBypass, answered_by: Str, may_answer: Bool) {
  live decision = calls.deciding_on(bypass)

  fn answer(verdict: Verdict) {
    await Server.shortcuts.answer(route_id, @decision.seen, verdict)
  }

  <div class="row decision" tabindex="-1">
    match bypass.verdict {
      none => <span class="status danger">"Not answered yet"</span>
      some(:to_fix) => <span class="status warning">"{answered_by} marked it to fix"</span>
      some(:allowed) => <span class="status success">"{answered_by} allowed it"</span>
    }
    if may_answer {
      which = "skips {wording.holds(bypass.skipped)}, by {sequences.write(bypass.crossing)}"
      <div class="row end">
        if bypass.verdict != :to_fix {
          <button class="small" aria-label="Mark to fix: {which}" on.click={await answer(:to_fix)}>
            "Mark to fix"
          </button>
        }
        if bypass.verdict != :allowed {
          <button class="small" aria-label="Allow it: {which}" on.click={await answer(:allowed)}>
            "Allow it"
          </button>
        }
      </div>
    }
  </div>
}

fn title(method: ShownMethod) -> Text {
  if method.bypass is some(bypass) { return "Skips {wording.holds(bypass.skipped)}" }
  if method.departs_after is not none { return "Variation" }
  if method.is_topped { "As planned" } else { "On the plan, with no top" }
}

fn tally(method: ShownMethod) -> Text {
  last = method.sequence[method.sequence.size - 1]
  ending = if method.is_topped { "Topped" } else { "Ended on hold {last}" }
  if method.attempts.is_empty() { return "{ending} · No attempt on it counts now" }
  "{ending} · {method.attempts.size.with_noun("attempt", "attempts")}"
}

pub view AttemptLine(route_id: Text, attempt: ShownAttempt) {
  fn withdraw() {
    detail = "It will be taken out of the log, with its comment."
    if await dialog.confirm(
      "Withdraw this attempt?",
      detail: detail,
      accept: "Yes, withdraw it",
      is_destructive: true,
    ) {
      await Server.attempts.withdraw(route_id, attempt.id)
    }
  }

  <div class="attempt">
    <Avatar name={attempt.tester}/>
    <div>
      <strong class="tester">{attempt.tester}</strong>
      <small class="muted">" · " <RelativeTime at={attempt.at} is_past={true}/></small>
      if not attempt.comment.is_blank() { <p class="comment">{attempt.comment}</p> }
    </div>
    if attempt.is_mine {
      <button class="ghost small" on.click={await withdraw()}>"Withdraw"</button>
    }
  </div>
}
