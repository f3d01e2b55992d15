expect parse("1 2 12") == [1, 2, 12]
expect parse(" 1,2, 2.3 -> 4→5 > 06 ") == [1, 2, 2, 3, 4, 5, 6]
expect parse(" , ") fails Unreadable { message: "Enter at least one hold." }
expect parse("1 ".repeat(151)) fails Unreadable { message: "Enter up to 150 holds." }
expect holds_in("1 x 3 100") == [1, 3]

test "a word that isn't a hold's number is named, and not skipped" {
  word = each("0", "100", "3-6", "-2", "top", "4a")
  expect parse("1 {word} 7") fails e and e.message.starts_with("“{word}” isn't")
}

test "a sequence reads back as it was written" (sequence: Sequence) {
  expect parse(write(sequence)) == sequence
}
