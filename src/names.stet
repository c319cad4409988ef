// Names such as /news/today. A name is kept as its parts, so nothing can match half of one.

pub data Name { parts: List<Text> }

// Reads a name, or "/", which has no parts and so is a prefix of every name.
pub fn parse(text: Str) -> Name? {
  path = try text.strip_prefix("/")
  if path.is_empty() { return Name { parts: [] } }

  var parts = List<Text>()
  for part in path.split('/') {
    if part.is_empty() { return none }
    parts.push(part)
  }

  Name { parts }
}

pub fn Name.text(self) -> Text { "/" + @parts.join("/") }

// The name's first `size` parts.
pub fn Name.prefix(self, size: Int) -> Name {
  require 0 <= size <= @parts.size

  Name { parts: @parts[..size] }
}
