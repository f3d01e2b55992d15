// A card for each way round the hard section, with its answer and the methods that take it.
import calls
import icons { Icon }
import ../../share/bypasses { Bypass, SeenBypass, Verdict }
import ../../share/cards { ShownBypass, ShownMethod }
import ../../share/sequences { HoldNumber, Sequence }
import ../../src/shortcuts
import ./method_card { Method }
import ./wording

pub view BypassCards(
  route_id: Text,
  may_answer: Bool,
  cards: [ShownBypass],
  drawn: [HoldNumber],
  on.draw: List<HoldNumber>,
  on.repeat: Sequence,
) {
  // An alert's link may draw a method that isn't its card's first.
  var opened: Set<Bypass> = Set.of(
    cards
      .filter(card => card.methods[1..].any(it => it.sequence == drawn))
      .map(it => it.seen.bypass())
  )

  // A post, a withdrawal or an edit can move the cards between the two halves of a second press.
  var at_last_press: List<List<ShownMethod>>? = none
  live has_shifted = @at_last_press is some(was) and was != cards.map(card => card.methods)

  action note_press() {
    restart if running

    @at_last_press = cards.map(card => card.methods)
    await sleep(2s)
    @at_last_press = none
  }

  // The key isn't the bypass, so that the card stays on the screen if an edit changes what it
  // skips. A setter who presses its button just then is stopped and told.
  for card in cards key sequences.write(card.earliest_method().sequence) {
    bypass = card.seen.bypass()
    <BypassCard
      route_id={route_id}
      may_answer={may_answer}
      has_shifted={@has_shifted}
      card={card}
      drawn={drawn}
      is_open={@opened.has(bypass)}
      on.open={if value { @opened.add(bypass) } else { @opened.swap_remove(bypass) }}
      on.press={note_press()}
      on.draw={on.draw(value)}
      on.repeat={on.repeat(value)}
    />
  }
}

view BypassCard(
  route_id: Text,
  may_answer: Bool,
  has_shifted: Bool,
  card: ShownBypass,
  drawn: [HoldNumber],
  is_open: Bool,
  on.open: Bool,
  on.press,
  on.draw: List<HoldNumber>,
  on.repeat: Sequence,
) {
  live more = card.methods.size - 1
  live shown = if is_open { card.methods } else { card.methods[..1] }

  <article
    class="card stack bypass"
    class.drawn={card.methods.any(method => method.sequence == drawn)}
    class.closed={@more > 0 and not is_open}
  >
    <div>
      <h3>"Skips {wording.holds(card.seen.skipped)}"</h3>
      <p class="row about">
        <span class="crossing">"By {sequences.write(card.seen.crossing)}"</span>
        <span class="muted totals">{totals(card)}</span>
      </p>
    </div>
    <Decision
      route_id={route_id}
      card={card}
      may_answer={may_answer}
      has_shifted={has_shifted}
      on.press={on.press()}
    />
    <ul class="methods">
      for method in @shown key sequences.write(method.sequence) {
        <li>
          <Method
            route_id={route_id}
            method={method}
            is_drawn={method.sequence == drawn}
            on.draw={on.draw(method.sequence)}
            on.repeat={on.repeat(method.sequence)}
          />
        </li>
      }
    </ul>
    if @more > 0 {
      <button class="ghost small" aria-expanded={is_open} on.click={on.open(not is_open)}>
        <Icon name={if is_open { icons.chevron_up } else { icons.chevron_down }}/>
        if is_open {
          "Show only the first method"
        } else {
          "Show {@more.with_noun("more method", "more methods")}"
        }
      </button>
    }
  </article>
}

view Decision(route_id: Text, card: ShownBypass, may_answer: Bool, has_shifted: Bool, on.press) {
  live decision = calls.deciding_on(card.seen)
  live answered_by = card.answered_by else ""

  fn answer(verdict: Verdict) {
    if has_shifted {
      fail calls.invalid("The cards have just changed. Check them, and answer again.")
    }

    on.press()
    await Server.shortcuts.answer(route_id, @decision.seen, verdict)
  }

  <div class="decision" tabindex="-1">
    match card.seen.verdict {
      none => <span class="status danger">"Not answered yet"</span>
      some(:to_fix) => <span class="status warning named">"{@answered_by} marked it to fix"</span>
      some(:allowed) => <span class="status success named">"{@answered_by} allowed it"</span>
    }
    if may_answer {
      <div class="answers">
        if card.seen.verdict != :to_fix {
          // With no attempt left, an allowed bypass has gone, and its card only keeps its place.
          <button
            class="small"
            aria-label="Mark to fix: {label(card.seen)}"
            disabled={card.attempt_count() == 0}
            on.click={await answer(:to_fix)}
          >
            "Mark to fix"
          </button>
        }
        if card.seen.verdict != :allowed {
          <button
            class="small allow"
            aria-label="Allow it: {label(card.seen)}"
            on.click={await answer(:allowed)}
          >
            "Allow it"
          </button>
        }
      </div>
    }
  </div>
}

fn label(bypass: SeenBypass) -> Text {
  "skips {wording.holds(bypass.skipped)}, by {sequences.write(bypass.crossing)}"
}

fn totals(card: ShownBypass) -> Text {
  methods = card.methods.size.with_noun("method", "methods")
  attempts = card.attempt_count()
  if attempts == 0 { return "{methods} · No attempt on it counts now" }
  "{methods} · {attempts.with_noun("attempt", "attempts")}"
}
