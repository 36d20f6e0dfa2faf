test "a line of 75 bytes is left whole, and one more is folded" {
  full = "a".repeat(75)
  expect fold(full) == "{full}\r\n"
  expect fold("{full}b") == "{full}\r\n b\r\n"
  expect fold("{full}{full}") == "{full}\r\n {full[1..]}\r\n a\r\n"
}

test "a character that would cross the limit goes on the next line" {
  character = each("é", "✝", "🕯")
  before = "a".repeat(76 - character.size)
  expect fold("{before}{character}") == "{before}\r\n {character}\r\n"
}

table Character | text: Str {
  letter        | "a"
  space         | " "
  two_bytes     | "ó"
  three_bytes   | "聖"
  four_bytes    | "🕯"
}

test "a folded line unfolds to what it was" (runs: List<(Character, u8)>) {
  line = runs.map(((character, count)) => character.text.repeat(count)).join("")
  folded = fold(line)
  expect folded.replace("\r\n ", "") == "{line}\r\n"
  expect folded.split_text("\r\n").all(part => part.size <= 75)
}

test "separators, backslashes and line breaks are escaped" {
  expect escape("Tea, cake; a\\n\nB: \"Bríd\"") == `Tea\, cake\; a\\n\nB: "Bríd"`
}

test "any text can be escaped" (text: Text) { expect not escape(text).has('\n') }
