// Holds' numbers, and how a sequence of them is typed and written.

pub const max_holds = 99
const max_moves = 150

pub type HoldNumber = Int where 1 <= it <= max_holds, "Holds are numbered from 1 to 99."

// The holds that someone uses, in order. A hold may come more than once.
pub type Sequence = List<HoldNumber> where 1 <= it.size <= max_moves

pub data Unreadable { message: Text }

// Reads numbers that have spaces, commas, single dots or arrows between them. A dash or a row of
// dots isn't accepted, since "3-6" or "3..6" might mean two holds or four.
pub fn parse(text: Str) -> Sequence {
  // The form asks about the holds that `holds_in` finds, so those have to be the ones that are
  // saved.
  claim if succeeds { result == holds_in(text) }

  var holds = List<HoldNumber>()
  for word in spaced(text).words() {
    holds.push(hold_number(word) else fail Unreadable { message: not_a_hold(word) })
  }

  if holds.is_empty() { fail Unreadable { message: "Enter at least one hold." } }
  Sequence.of(holds) else fail Unreadable { message: "Enter up to {max_moves} holds." }
}

// The numbers in text that's still being typed, without whatever can't be read.
pub fn holds_in(text: Str) -> List<HoldNumber> {
  spaced(text).words().list().filter_map(hold_number)
}

pub fn write(holds: [HoldNumber]) -> Text { holds.map(hold => "{hold}").join(" ") }

// Adds a hold that was tapped to what has been typed.
pub fn followed_by(text: Str, hold: HoldNumber) -> Text { "{text.trim()} {hold}".trim() }

// These two keep what can't be read, so that it's still refused, and isn't taken for a skipped
// hold.
pub fn without_last(text: Str) -> Text {
  var words = spaced(text).words().list().map(word => Text(word))
  _ = words.pop()
  words.join(" ")
}

pub fn without(text: Str, hold: HoldNumber) -> Text {
  spaced(text).words().list().filter(word => hold_number(word) != hold).join(" ")
}

// A phone's number pad has a comma or a dot, and often no space.
fn spaced(text: Str) -> Text {
  var bytes =
    text.replace("->", " ").replace("→", " ").replace(">", " ").replace(",", " ").into_bytes()
  for i in 0..bytes.size {
    if bytes[i] == '.' and bytes.get(i - 1) != '.' and bytes.get(i + 1) != '.' { bytes[i] = ' ' }
  }

  bytes.utf8() else panic("only a dot was replaced")
}

fn hold_number(word: Str) -> HoldNumber? { HoldNumber.of(try word.parse_digits(10)) }

fn not_a_hold(word: Str) -> Text {
  "“{word.first_bytes(12)}” isn't a hold's number. List each hold, as in 1 2 5 6."
}
