// One method: how it differs from the plan, and who climbed it.
import avatar { Avatar }
import icons { Icon }
import widgets/dialog
import widgets/relative_time { RelativeTime }
import ../../share/cards { ShownAttempt, ShownMethod }
import ../../share/sequences
import ../../src/attempts
import ./repeats { RepeatButton }
import ./steps { Steps }

// A method that isn't a shortcut.
pub view MethodCard(route_id: Text, method: ShownMethod, is_drawn: Bool, on.draw, on.repeat) {
  <article class="card method" class.drawn={is_drawn}>
    <Method
      route_id={route_id}
      method={method}
      is_drawn={is_drawn}
      on.draw={on.draw()}
      on.repeat={on.repeat()}
    >
      <h3>{title(method)}</h3>
    </Method>
  </article>
}

// `children` go before the tally, in the heading.
pub view Method(
  route_id: Text,
  method: ShownMethod,
  is_drawn: Bool,
  children: view(),
  on.draw,
  on.repeat,
) {
  live summary = steps.summary(method)

  <div class="stack details">
    <div class="heading">
      <div class="row">
        children()
        <span class="muted tally">{tally(method)}</span>
      </div>
      <button
        class="ghost small"
        aria-label="Draw {sequences.write(method.sequence)} on the wall"
        aria-pressed={is_drawn}
        on.click={on.draw()}
      >
        <Icon name={icons.route}/>
        if is_drawn { "Drawn" } else { "Draw" }
      </button>
    </div>
    <Steps steps={method.steps}/>
    if not @summary.is_empty() { <p class="muted summary">{@summary}</p> }
    <RepeatButton sequence={method.sequence} on.press={on.repeat()}/>
    if not method.attempts.is_empty() {
      <ul class="attempts">
        for attempt in method.attempts {
          <li><AttemptLine route_id={route_id} attempt={attempt}/></li>
        }
      </ul>
    }
  </div>
}

fn title(method: ShownMethod) -> Text {
  if method.departs_after is not none { return "Variation" }
  if method.is_topped { "As planned" } else { "On the plan, with no top" }
}

fn tally(method: ShownMethod) -> Text {
  last = method.sequence[method.sequence.size - 1]
  ending = if method.is_topped { "Topped" } else { "Ended on hold {last}" }
  if method.attempts.is_empty() { return ending }
  "{ending} · {method.attempts.size.with_noun("attempt", "attempts")}"
}

pub view AttemptLine(route_id: Text, attempt: ShownAttempt) {
  fn withdraw() {
    detail = "It will be taken out of the log, with its comment."
    if await dialog.confirm(
      "Withdraw this attempt?",
      detail: detail,
      accept: "Yes, withdraw it",
      is_destructive: true,
    ) {
      await Server.attempts.withdraw(route_id, attempt.id)
    }
  }

  <div class="attempt">
    <Avatar name={attempt.tester}/>
    <div>
      <strong class="tester named">{attempt.tester}</strong>
      <small class="muted">" · " <RelativeTime at={attempt.at} is_past={true}/></small>
      if not attempt.comment.is_blank() { <p class="comment">{attempt.comment}</p> }
    </div>
    if attempt.is_mine {
      <button class="ghost small" on.click={await withdraw()}>"Withdraw"</button>
    }
  </div>
}
