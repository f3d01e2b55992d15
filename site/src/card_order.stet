// The order of a route's cards while its page is open. The server puts answered bypasses last, but
// a card that moved as it was answered would leave another one under the setter's finger.
import ../../share/bypasses { SeenBypass, Verdict }
import ../../share/cards { Rank, ShownBypass }
import ../../share/sequences { HoldNumber }
import ../../src/findings { Findings }

pub type CardOrder {
  pub readonly cards: List<ShownBypass> = [],
  plan: (List<HoldNumber>, List<HoldNumber>)? = none,
  heard: Map<SeenBypass, Heard> = Map(),  // by `without_verdict`
}

// What the page remembers of a bypass that it has heard of. `sorted_as` is the verdict that its
// card is ranked by, and `arrival` is the number of bypasses that the page had heard of before it.
data Heard { sorted_as: Verdict?, arrival: Int }

pub fn CardOrder.new() -> CardOrder { CardOrder {} }

// Following the same findings twice changes nothing.
pub fn CardOrder.following(self, found: Findings) -> CardOrder {
  plan = (found.sequence, found.required)
  is_same_plan = @plan == plan
  heard = @heard_after(found, is_same_plan)
  cards = found.bypasses + if is_same_plan { @unclimbed_cards(found) } else { [] }
  CardOrder { cards: cards.sorted_by(card => place(card, heard)), plan, heard }
}

// A bypass goes on being sorted as it was at first, unless it loses its answer.
fn CardOrder.heard_after(self, found: Findings, is_same_plan: Bool) -> Map<SeenBypass, Heard> {
  var heard = @heard
  for unclimbed in found.unclimbed {
    first = Heard { sorted_as: :allowed, arrival: heard.size }
    _ = heard.get_or_insert(unclimbed.seen.without_verdict(), first)
  }

  for card in found.bypasses {
    // Unless an edit made it, a bypass that turns up answered is a new one that was answered soon.
    sorted_as = if is_same_plan { none } else { card.seen.verdict }
    first = Heard { sorted_as, arrival: heard.size }
    edit remembered = heard.get_or_insert(card.seen.without_verdict(), first)
    if card.seen.verdict is none { remembered.sorted_as = none }
  }

  heard
}

// The server sends no card for an `Unclimbed` bypass. One that was here to fix, with no attempt,
// keeps its card and shows the new answer.
fn CardOrder.unclimbed_cards(self, found: Findings) -> List<ShownBypass> {
  unclimbed = Map.of(found.unclimbed, it => (it.seen.without_verdict(), it))
  @cards.filter(card => card.attempt_count() == 0).filter_map(card => {
    now = try unclimbed.get(card.seen.without_verdict())
    ShownBypass { seen: now.seen, answered_by: now.answered_by, methods: card.methods }
  })
}

// No part of this depends on the answer that a card has now. Cards of the same rank go by their
// earliest attempts, as the server's do, and those with none by when the page heard of them.
fn place(card: ShownBypass, heard: Map<SeenBypass, Heard>) -> (Rank, Text, Int) {
  Heard { sorted_as, arrival } =
    heard.get(card.seen.without_verdict()) else panic("it has been heard of")
  (card.rank_as(sorted_as), card.earliest_method().earliest_id(), arrival)
}
