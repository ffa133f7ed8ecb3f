import ./samples { first_mistake, pick, scones }

type Heap = heaping | heaped | scant | level | rounded | generous | packed
type Adverb = firmly | lightly | loosely | tightly
type Letters = lower | upper | capital

// An amount that has such words between its number and its unit.
data Heaped { number: u8, words: HeapWords, letters: Letters, joint: u8, unit: u8 }
type HeapWords = List<(Adverb?, Heap)> where 1 <= it.size <= 2

fn Heaped.written(self) -> Text {
  (before, within, between, after) = [
    (" ", " ", " ", " "),
    ("", "-", ", ", "  "),
    (" (", " ", " ", ") "),
    ("-", "\t", " ", "-"),
  ][Int(@joint) % 4]
  lower = @words
    .map(((adverb, heap)) => if adverb is some(a) {
      a.name + within + heap.name
    } else {
      heap.name
    })
    .join(between)
  words = match @letters {
    :lower => lower
    :upper => lower.upper_ascii()
    :capital => lower[..1].upper_ascii() + lower[1..]
  }

  units = quantity.Unit.all.filter(unit => unit != :batch).map(unit => unit.spellings).join(" ")
  unit = pick(units.replace(" ", "|") + "|Tbsp.|CUPS|fl oz|fluid ounces|c|t|T", @unit)
  pick("1|12|1/2|1 1/2|¾|2½|1.5|.5", @number) + before + words + after + unit
}

test "a heaped amount is refused wherever it stands, unless it's marked" (heaped: Heaped) {
  amount = heaped.written()
  quoted = amount.trim_suffix(".")  // The dot may be the end of her sentence.
  fits_name = not amount.has(',')   // A name ends at its line's first comma, even in braces.
  for (line, before, after, can_be_marked) in [
    (10, "salt, to taste", "@ salt", fits_name),
    (10, "salt, to taste", "salt (@)", fits_name),
    (10, "salt, to taste", "salt, about @", true),
    (8, "300 g", "300 g + @", false),
    (9, "2 large eggs", `2 large eggs, {=50 g} each, or @`, true),
    (13, "and salt", "and @ of salt", true),
    (13, "Mix", "@ of water first. Mix", true),
    (14, "of jam", "of jam and @", true),
    (14, "12 minutes.", "12 minutes, and add @", true),
    (14, "20 g flour", "@ flour", false),
  ] {
    text = scones.replace(before, after)
    expect first_mistake(text.replace("@", amount)).starts_with("{line}: \"{quoted}\" ")
    if can_be_marked {
      expect first_mistake(text.replace("@", "\{={amount}}")) == "none"
    }
  }
}

test "a heaped amount is only marked if its number is" {
  amount = each(`2 {=heaping} tbsp`, `2 heaping {=tbsp}`, `{servings} heaping tbsp`)
  mistake = first_mistake(scones.replace("of jam", "and {amount}"))
  expect mistake.starts_with("14: \"{amount.trim_suffix("}")}\" ")
}

test "those words mean nothing unless they're between a number and a unit" {
  (before, after) = each(
    ("salt, to taste", "a heaping tbsp of salt"),
    ("2 large", "2 generous large"),
    ("2 large eggs", "2 large eggs, in level cups"),
    ("300 g", "300 g firmly packed"),
    ("12 minutes", "12 generous minutes"),
    ("12 minutes", "12 minutes in 2 generous batches"),
    ("12 minutes", "12 minutes on shelf 2. Level cups help"),
    ("12 minutes", "12 minutes on shelf 2, level cups or not"),
    ("12 minutes", "12 minutes in 2 level T-tins"),
  )
  expect first_mistake(scones.replace(before, after)) == "none"
}

test "other words before a unit are no heap, so they're counted in the list" {
  cups = each("8 levelled cups", "8 firmly cups", "8 rounded paper cups")
  listed = scones.replace("salt, to taste", cups)
  expect first_mistake(listed.replace("and salt", `and {cups}`)) == "none"
  expect first_mistake(scones.replace("12 minutes", "12 minutes in {cups}"))
    .starts_with(`14: "8" wouldn't be scaled. `)
}

test "a generous batch of a smaller recipe isn't counted either" {
  expect first_mistake(scones.replace("salt, to taste", "1 generous batch jam"))
    .starts_with(`10: "1 generous batch" `)
}
