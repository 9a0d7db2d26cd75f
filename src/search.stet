// Looks for a phrase in text that arrives a piece at a time, without keeping the text.

pub type Phrase = List<u8> where it.size > 0

pub type Search {
  pub readonly phrase: Phrase,
  pub readonly is_found: Bool = false,
  // The end of the text so far, where a match may have begun.
  carried: List<u8> = [],
  text: ProofOnly<List<u8>> = proof_only([]),
}
  // The phrase is found just if it's in the text, wherever that was cut into pieces.
  claim @is_found == @text.contains(@phrase)
  claim @carried.size == min(@text.size, @phrase.size - 1)
  claim @carried == @text[@text.size - @carried.size..]

pub fn Search.new(take phrase: Phrase) -> Search {
  claim result.phrase == old phrase and result.text.size == 0

  Search { phrase }
}

pub fn Search.feed(edit self, piece: [u8]) {
  claim @text == old @text + piece and @phrase == old @phrase

  var window = copy @carried
  window.extend(piece)
  proof split_search(@text, @text + piece, window, @text.size - @carried.size, @phrase)
  if window.contains(@phrase) { @is_found = true }
  @carried = copy window.last_items(@phrase.size - 1)
  @text = proof_only(@text + piece)
}

// A match in `whole` is in its beginning or in its end, if those overlap by enough.
proof fn split_search(front: [u8], whole: [u8], window: [u8], cut: Int, phrase: [u8]) {
  require 0 <= cut <= front.size <= whole.size
  require front == whole[..front.size], window == whole[cut..]
  require cut == 0 or cut + phrase.size - 1 <= front.size
  claim whole.contains(phrase) == (front.contains(phrase) or window.contains(phrase))
}
