// What the readers of the input files have in common.
import unicode
import ./words { Phrase }

pub data BadLine { line: Size, message: Text }

// Returns the lines that aren't blank or comments, trimmed, each after its number. A line
// may end with LF, CR LF or CR.
pub fn numbered_lines(text: Str) -> List<(Size, Str)> {
  var lines = List<(Size, Str)>()
  for index, line in text.trim_prefix("\u{feff}").lines().flat_map(run => run.split('\r').list()) {
    content = unicode.trim(line)
    if not content.is_empty() and not content.starts_with("#") { lines.push((index + 1, content)) }
  }

  lines
}

// Reads a phrase that has to have at least one word.
pub fn phrase(text: Str, line: Size) -> Phrase {
  found = words.split(text)
  if found.is_empty() {
    fail BadLine { line, message: "there are no words in \"{text.trim()}\"" }
  }

  found
}
