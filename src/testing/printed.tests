// Reads a printed report back.
import ../names { Name }

// The lines of one section of the report on a name, without the section's indent.
pub fn section_lines(text: Str, name: Name, title: Str) -> List<Text> {
  var lines = List<Text>(), is_in_topic = false, is_in_section = false
  for line in text.lines() {
    if line.strip_prefix("    ") is some(content) {
      if is_in_topic and is_in_section { lines.push(content) }
    } else if line.starts_with("/") {
      is_in_topic = line.starts_with("{name.text()}: ")
    } else {
      is_in_section = line == "  {title}"
    }
  }

  lines
}

// Reads the trees of return paths back, as a line such as "p0 r2 r1 u3 at 9ms" for each reader.
// A hop through a copy reads "its".
pub fn drawn_paths(lines: [Text]) -> Set<Text> {
  var paths = Set<Text>(), trunks = List<Text>()
  for line in lines {
    // Each level is indented by three characters, the last two of which are the arrow and a space.
    lead = if line.cut_text("├→ ").1 is none { line.cut_text("└→ ") } else { line.cut_text("├→ ") }
    trunks.truncate(if lead.1 is none { 0 } else { lead.0.char_count() / 3 + 1 })
    var path: Text = trunks.last() else ""
    for hop in (lead.1 else line).split_text(" → ") {
      word = if hop.contains(" from ") { " from " } else { " at " }
      if hop.starts_with("u") and hop.cut_text(word) is (readers, some(times)) {
        for reader in readers.split_text(", ") { _ = paths.add("{path}{reader}{word}{times}") }
      } else {
        path.add("{hop.cut(' ').0} ")
      }
    }

    trunks.push(path)
  }

  paths
}

// Reads back who is listed as unanswered with at least one reason, as in "u3 expired".
pub fn explained(lines: [Text]) -> Set<Text> {
  var found = Set<Text>()
  for index, line in lines {
    if line.starts_with(" ") { continue }
    expect lines.get(index + 1) is some(reason) and reason.starts_with("  ")
    verb = if line.contains(" refused ") { "refused" } else { "expired" }
    for reader in line.cut_text(" {verb} ").0.split_text(", ") { _ = found.add("{reader} {verb}") }
  }

  found
}
