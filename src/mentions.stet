// Remembers where a log's old text has the phrase. If the log is then rewritten, positions mean
// nothing, and this tells a line that was carried over from one that's new.
import ./search { Phrase }

// Each mention is a line from its start to the end of the phrase. The rest of the line is left out,
// so that cutting an old line short or adding to it doesn't make it new.
pub type Mentions { lines: Set<List<u8>> = Set() }

pub fn Mentions.new() -> Mentions { Mentions {} }
pub fn Mentions.is_empty(self) -> Bool { @lines.is_empty() }
pub fn Mentions.has_more_than(self, earlier: Mentions) -> Bool { not earlier.lines.has_all(@lines) }

// Only a line's first mention is kept, which bounds the memory that one long line takes.
pub fn Mentions.add_from(edit self, text: [u8], phrase: Phrase) {
  var rest = text
  while rest.find_bytes(phrase) is some(at) {
    line_start = if rest[..at].find_last('\n') is some(end) { end + 1 } else { 0 }
    @lines.add(copy rest[line_start..at + phrase.size])
    rest = rest[at..].cut('\n').1 else return
  }
}
