// Remembers where a log's old text has the phrase. If the log is then rewritten, positions mean
// nothing, and this tells a line that was carried over from one that's new.
import ./search { Phrase }

// Each mention is a line from its start to the end of the phrase. The rest of the line is left out,
// so that cutting an old line short or adding to it doesn't make it new.
pub type Mentions {
  lines: Set<List<u8>> = Set(),
  // The same lines to their ends, since one that's cut may be left with only a later mention.
  whole_lines: Set<List<u8>> = Set(),
}

pub fn Mentions.new() -> Mentions { Mentions {} }
pub fn Mentions.is_empty(self) -> Bool { @lines.is_empty() }
pub fn Mentions.has_more_than(self, earlier: Mentions) -> Bool { not earlier.lines.has_all(@lines) }
pub fn Mentions.overlaps(self, earlier: Mentions) -> Bool { earlier.lines.has_any(@lines) }

pub fn Mentions.add_all(edit self, other: Mentions) {
  @lines.add_all(other.lines)
  @whole_lines.add_all(other.whole_lines)
}

// Whether the one mention that `earlier` lacks may be an old line whose start was cut off, as it is
// by `tail -c`.
pub fn Mentions.may_be_cut_from(self, earlier: Mentions) -> Bool {
  added = @lines.difference(earlier.lines)
  added.size == 1 and added.all(piece => earlier.whole_lines.any(line => line.contains(piece)))
}

// Only a line's first mention is kept, which bounds the memory that one long line takes.
pub fn Mentions.add_from(edit self, text: [u8], phrase: Phrase) {
  var rest = text
  while rest.find_bytes(phrase) is some(at) {
    line_start = if rest[..at].find_last('\n') is some(end) { end + 1 } else { 0 }
    @lines.add(copy rest[line_start..at + phrase.size])
    line_end = at + max(phrase.size, rest[at..].find_or_end('\n'))
    @whole_lines.add(copy rest[line_start..line_end])
    rest = rest[at..].cut('\n').1 else return
  }
}

// The mentions that are known to be in some old text. It may have had others unless `is_complete`.
pub data OldLines { known: Mentions, is_complete: Bool }

pub fn OldLines.empty() -> OldLines { OldLines { known: Mentions.new(), is_complete: true } }
pub fn OldLines.unknown() -> OldLines { OldLines { known: Mentions.new(), is_complete: false } }

// Whether the old text is sure not to have had the phrase.
pub fn OldLines.lack_phrase(self) -> Bool { @is_complete and @known.is_empty() }

// Whether one of these mentions is sure not to be from the old text.
pub fn OldLines.lack_one_of(self, found: Mentions) -> Bool {
  @is_complete and found.has_more_than(@known) and not found.may_be_cut_from(@known)
}

pub fn OldLines.add_all(edit self, other: OldLines) {
  @known.add_all(other.known)
  if not other.is_complete { @is_complete = false }
}
