// Phrases that several screens use.
import locale
import time

pub fn day(date: time.Date?) -> Text {
  if date is some(known) { locale.date(known) } else { "No date yet" }
}
