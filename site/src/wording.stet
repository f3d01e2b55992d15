// Phrases that several screens use.
import locale
import time
import ../../share/changes { ChangeKind }
import ../../share/sequences { HoldNumber }

pub fn day(date: time.Date?) -> Text {
  if date is some(known) { locale.date(known) } else { "No date yet" }
}

// Such as "hold 4" or "holds 4, 5 and 6".
pub fn holds(numbers: [HoldNumber]) -> Text {
  last = numbers.last() else return "no holds"
  if numbers.size == 1 { return "hold {last}" }
  others = numbers[..numbers.size - 1].map(number => "{number}").join(", ")
  "holds {others} and {last}"
}

pub table change(kind: ChangeKind) -> Str {
  :added    => "added"
  :moved    => "moved"
  :adjusted => "adjusted"
  :removed  => "taken off"
}
