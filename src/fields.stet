// Splits a line such as `service Evensong | every Sunday | 18:00` at its bars.
import unicode
import ./mistakes { mistake }

// `kind` is the line's first word, and `name` is the rest of its first part. Each later part is a
// field, which is known by its first word, or as "time" if it begins with a digit.
pub type Fields { pub readonly kind: Text, pub readonly name: Text, values: Map<Text, Text> }

pub fn Fields.read(line: Str) -> Fields {
  parts = line.split('|').map(part => unicode.words(part).join(" "))
  if parts.any(part => part.has_controls()) { fail mistake("it holds a control character") }

  var values = Map<Text, Text>()
  for part in parts[1..] {
    if part.is_empty() { continue }
    (word, value) = if part[0].is_digit() { ("time", copy part) } else { first_word(part) }
    if values.has(word) { fail mistake("\"{word}\" is given twice") }
    values[word] = value
  }

  (kind, name) = first_word(parts[0])
  Fields { kind, name, values }
}

// Returns it in lower case, with the words after it.
fn first_word(part: Str) -> (Text, Text) {
  (word, rest) = part.cut(' ')
  (word.lower_ascii(), rest else "")
}

// Refuses a line that has no name, or has a field that would go unread.
pub fn Fields.allow_only(self, words: [Str]) {
  if @name.is_empty() { fail mistake("\"{@kind}\" needs a name after it") }
  for word, _ in @values {
    if not words.has(word) {
      fail mistake("\"{word}\" doesn't belong on this line, which can have: {words.join(", ")}")
    }
  }
}

pub fn Fields.value(self, word: Str) -> Text? {
  value = try @values.get(word)
  if value.is_empty() { fail mistake("\"{word}\" needs something after it") }
  value
}

pub fn Fields.required(self, word: Str, example: Str) -> Text {
  @value(word) else fail mistake("\"{word}\" is missing, as in | {example}")
}

pub fn Fields.flag(self, word: Str) -> Bool {
  value = @values.get(word) else return false
  if not value.is_empty() { fail mistake("\"{word}\" takes nothing after it") }
  true
}
