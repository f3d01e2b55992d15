expect parse("1 2 12") == [1, 2, 12]
expect parse(" 1,2, 2.3 -> 4→5 > 06 ") == [1, 2, 2, 3, 4, 5, 6]
expect parse(" , ") fails Unreadable { message: "Enter at least one hold." }
expect parse("1 ".repeat(151)) fails Unreadable { message: "Enter up to 150 holds." }
expect holds_in("1 x 3 100") == [1, 3]

test "a word that isn't a hold's number is named, and not skipped" {
  word = each("0", "100", "3-6", "-2", "top", "4a")
  expect parse("1 {word} 7") fails e and e.message.starts_with("“{word}” isn't")
}

test "a sequence reads back as it was written" (sequence: Sequence) {
  expect parse(write(sequence)) == sequence
}

// ## Whatever is typed between the holds

const separators: List<Text> = [" ", ",", ", ", ".", ". ", " .", ",,", "->", "→", " > "]

// Each of these could mean "and all the holds up to".
const range_marks: List<Text> = ["..", "...", "....", "-", "–", "…", "~", ":", "to"]

type Separator = Int where 0 <= it <= 9
type RangeMark = Int where 0 <= it <= 8

fn typed(holds: [(HoldNumber, Separator)]) -> Text {
  holds.map(((hold, after)) => "{hold}{separators[after]}").join("")
}

test "holds are read in order, whatever separates them" (holds: [(HoldNumber, Separator); 6]) {
  expect parse(typed(holds)) == holds.map(it => it.0)
}

test "a range is never read as its two ends, even once a later hold is added or taken off" (
  before: [(HoldNumber, Separator); 2],
  from: HoldNumber,
  mark: RangeMark,
  to: HoldNumber,
) {
  space = each("", " ")
  text: Text = "{typed(before)}{from}{space}{range_marks[mark]}{space}{to}"
  longer = followed_by(text, 1)
  for edited in [text, longer, without_last(longer), without(longer, 1)] {
    expect parse(edited) fails e and e.message.contains(range_marks[mark])
  }
}
