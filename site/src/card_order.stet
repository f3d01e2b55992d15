// The order of a route's cards while its page is open. The server puts answered bypasses last, but
// a card that moved as it was answered would leave another one under the setter's finger.
import ../../share/bypasses { SeenBypass, Verdict }
import ../../share/cards { Rank, ShownBypass }
import ../../share/sequences { HoldNumber }
import ../../src/findings { Findings }

pub type CardOrder {
  pub readonly cards: List<ShownBypass> = [],
  plan: (List<HoldNumber>, List<HoldNumber>)? = none,

  // The verdict that each bypass is sorted by, in the order that the page came to know of them.
  sorted_as: Map<SeenBypass, Verdict?> = Map(),
}

pub fn CardOrder.new() -> CardOrder { CardOrder {} }

// Following the same findings twice changes nothing.
pub fn CardOrder.following(self, found: Findings) -> CardOrder {
  plan = (found.sequence, found.required)
  is_same_plan = @plan == plan
  var sorted_as = @sorted_as
  for allowance in found.unclimbed {
    _ = sorted_as.get_or_insert(identity(allowance.seen), :allowed)
  }

  for card in found.bypasses {
    // Unless an edit made it, a bypass that turns up answered is a new one that was answered soon.
    edit verdict = sorted_as.get_or_insert(
      identity(card.seen),
      if is_same_plan { none } else { card.seen.verdict },
    )
    if card.seen.verdict is none { verdict = none }
  }

  cards = found.bypasses + if is_same_plan { @allowed_since(found) } else { [] }
  CardOrder { cards: cards.sorted_by(card => place(card, sorted_as)), plan, sorted_as }
}

// The server stops listing a card to fix once it's allowed, if it has no attempt left.
fn CardOrder.allowed_since(self, found: Findings) -> List<ShownBypass> {
  allowances = Map.of(found.unclimbed, it => (identity(it.seen), it))
  @cards.filter(card => card.attempt_count() == 0).filter_map(card => {
    allowance = try allowances.get(identity(card.seen))
    ShownBypass { seen: allowance.seen, answered_by: allowance.answered_by, methods: card.methods }
  })
}

fn identity(seen: SeenBypass) -> SeenBypass { SeenBypass { ..seen, verdict: none } }

// This is the server's order, but no part of it depends on the answer that a card has now.
fn place(card: ShownBypass, sorted_as: Map<SeenBypass, Verdict?>) -> (Rank, Text, Int) {
  known = sorted_as.position(identity(card.seen)) else panic("every card has been noted")
  earliest = card.methods.filter_map(method => method.attempts.first()?.id).min() else ""
  (card.rank_as(sorted_as.value_at(known)), earliest, known)
}
