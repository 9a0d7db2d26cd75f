fn mentions(text: Str) -> Mentions {
  var found = Mentions.new()
  found.add_from(text, copy "READY".bytes)
  found
}

fn is_news(before: Str, after: Str) -> Bool { mentions(after).has_more_than(mentions(before)) }

test is_news {
  "", "READY"                               => true
  "1 READY\n", "2 READY\n"                  => true
  "1 READY\n", "1 READY\nx\n2 READY"        => true
  "old READY\n", "READY\n"                  => true
  "1 READY\n", "1 READY\n"                  => false
  "1 READY\n", "x\n1 READY\n"               => false
  "1 READY\n2 READY\n", "2 READY\n"         => false
  "1 READY to serve, READY\n", "1 READY to" => false
  "1 READY", "1 READY to serve\n"           => false
}
