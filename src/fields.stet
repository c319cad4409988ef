// Reads the values on one line of a scenario.
import time
import ./names { Name }
import ./scenario { Percent, Window }

pub data Problem { message: Text }

pub fn problem(take message: Text) -> Problem { Problem { message } }

// The words of a line, up to one that begins with #.
pub fn split_line(line: Str) -> List<Str> {
  var words = List<Str>()
  for word in line.words() {
    if word.starts_with("#") { break }
    if word.char_list().any(c => c.is_unsafe_to_print()) {
      fail problem("the line has a control character")
    }

    words.push(word)
  }

  words
}

pub fn duration(word: Str) -> Duration {
  if time.parse_duration(word) is some(value) and value >= 0s { return value }
  fail problem("expected a time such as 10ms or 2s, but found {word}")
}

pub fn positive_duration(word: Str) -> Duration {
  value = duration(word)
  if value == 0s { fail problem("expected a time above zero, but found {word}") }
  value
}

pub fn number(word: Str, least: Int) -> Int {
  if word.to_int() is some(value) and value >= least { return value }
  fail problem("expected a whole number from {least} up, but found {word}")
}

pub fn percent(word: Str) -> Percent {
  if word.strip_suffix("%")?.to_int() is some(number) and Percent.of(number) is some(value) {
    return value
  }

  fail problem("expected a whole percentage from 0% to 100%, but found {word}")
}

// Reads `from TIME until TIME`, either of which may be left out.
pub fn window(words: [Str]) -> Window {
  found = options(words, ["from", "until"])
  from = duration(found.get("from") else "0s")
  until = found.get("until").map(word => duration(word))
  if until is some(end) and end <= from { fail problem("a fault has to end after it begins") }
  Window { from, until }
}

pub fn name(word: Str) -> Name {
  names.parse(word) else fail problem("expected a name such as /news/today, but found {word}")
}

// Reads pairs such as `at 5ms lifetime 2s`, in any order.
pub fn options(words: [Str], allowed: [Str]) -> Map<Text, Text> {
  var found = Map<Text, Text>()
  for pair in words.chunks(2) {
    key = pair[0]
    if not allowed.has(key) {
      fail problem("expected {allowed.join(" or ")}, but found {key}")
    }

    if found.has(key) { fail problem("{key} is given twice") }
    found[key] = pair.get(1) else fail problem("{key} needs a value")
  }

  found
}
