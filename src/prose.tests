// The first word by each of the three rules, from the shortest to the longest.
fn first_words(text: Str) -> Text {
  "{split_letters(text).0}|{split_typed_word(text).0}|{split_word(text).0}"
}

test first_words {
  "cups flour"     => "cups|cups|cups"
  "T-bone steak"   => "T|T-bone|T-bone"
  "T\u{2011}bone"  => "T|T|T\u{2011}bone"
  "saute\u{301}ed" => "saute|saute|saute\u{301}ed"
  "9-inch"         => "||"
}

// The characters at which a number could start.
fn starts(text: Str) -> Text {
  var scan = NumberScan(), found = ""
  for c in text.chars {
    if scan.step(c) { found.push_char(c) }
  }

  found
}

test starts {
  "12.5 or 3/4" => "13"
  "1½ or ¾"     => "1¾"
  "V8 at .5"    => "8.5"
}
