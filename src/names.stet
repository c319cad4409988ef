// Names such as /news/today. A name is kept as its parts, so nothing can match half of one.

pub data Name { parts: List<Text> }

// Reads a name, or "/", which has no parts and so is a prefix of every name.
pub fn parse(text: Str) -> Name? {
  // It accepts just the texts that begin with a slash, and have no empty part.
  claim (result is not none)
    == (text == "/"
      or text.starts_with("/") and every part in text.bytes[1..].parts('/') { not part.is_empty() })

  // The parts are whole: each is all that's between two slashes, and together they spell the text.
  claim if result is some(name) {
    name.text() == text and every part in name.parts { not part.is_empty() and not part.has('/') }
  }

  claim if result is some(name) and text != "/" { name.parts == text.bytes[1..].parts('/') }

  path = try text.strip_prefix("/")
  if path.is_empty() { return Name { parts: [] } }

  var parts = List<Text>()
  for part in path.split('/') {
    if part.is_empty() { return none }
    parts.push(part)
  }

  proof parts_rejoin(path, parts, "/")
  Name { parts }
}

pub fn Name.text(self) -> Text { "/" + @parts.join("/") }

// The name's first `size` parts.
pub fn Name.prefix(self, size: Int) -> Name {
  require 0 <= size <= @parts.size

  Name { parts: @parts[..size] }
}
