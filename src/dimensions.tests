// Whether a word after a number names a dimension in the list, and whether it does in a step.
fn found_in(number: Int, word: Str) -> (Bool, Bool) {
  (is_one_in_list(word), is_one_in_step(Ratio(number), word))
}

test found_in {
  2, "inch"    => (true, true)
  2, "ºc"      => (true, true)
  2, "minutes" => (true, true)
  2, "inches"  => (false, true)
  2, "day"     => (false, true)
  10, "c"      => (false, true)
  9, "c"       => (false, false)
  2, "mint"    => (false, false)
}
