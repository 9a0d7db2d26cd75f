fn finds(phrase: Str, pieces: [Str]) -> Bool {
  var search = Search.new(copy phrase.bytes)
  for piece in pieces { search.feed(piece) }
  search.is_found
}

test finds {
  "ready", ["not ready yet"]          => true
  "ready", ["re", "", "a", "dy", "!"] => true
  "ready", ["read", " y"]             => false
  "aab", ["aa", "ab"]                 => true
  "x", ["", "x"]                      => true
  "x", []                             => false
}
