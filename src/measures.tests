fn shown(scale: Scale, ticks: Size) -> Text { written([Measure { scale, ticks }]) }

test shown {
  :cups, 384           => "1 cup"
  :cups, 512           => "1⅓ cups"
  :cups, 432           => "1 cup + 2 tbsp"
  :cups, 280           => "⅔ cup + 1 tbsp"
  :cups, 72            => "3 tbsp"
  :cups, 32            => "4 tsp"
  :cups, 3             => "¼ tsp + ⅛ tsp"
  :spoons, 100         => "4 tbsp + ½ tsp"
  :ounces, 146         => "1 lb + 2¼ oz"
  :grams, 1250         => "1250 g"
  :milliliters, 36     => "180 ml"
  :wholes, 3           => "3"
  :quarters, 6         => "1½"

  // A pinch comes last, and leaves the rest as it would have been.
  :pinched_cups, 1     => "1 pinch"
  :pinched_cups, 7     => "¼ tsp + ⅛ tsp + 1 pinch"
  :pinched_cups, 49    => "1 tbsp + 1 pinch"
  :pinched_cups, 257   => "⅓ cup + 1 pinch"
  :pinched_spoons, 193 => "4 tbsp + 1 pinch"
}

test "every volume reads back the same, and needs only the usual cups and spoons" {
  scale = each(Scale.cups, Scale.spoons)
  for ticks in 1..=1200 {
    var teaspoons = Ratio(0)
    for term in shown(scale, ticks).split_text(" + ") {
      (number, unit) = ratio.parse_start(term) else panic("a term starts with a number")
      (size, parts): (Int, List<Text>) = match unit {
        "cup" | "cups" => (48, ["0", "¼", "⅓", "½", "⅔", "¾"])
        "tbsp" => (3, ["0"])
        "tsp" => (1, ["0", "⅛", "¼", "½", "¾"])
        else => panic("an unknown unit")
      }

      expect parts.has(number.distance(number.floor()).written())
      teaspoons = teaspoons.plus(number.times(Ratio(size)))
    }

    expect teaspoons == Ratio(ticks, 8)
  }
}

test "a total keeps weights and spoons apart, with the weight first" {
  measures = [
    Measure { scale: :spoons, ticks: 4 },
    Measure { scale: :grams, ticks: 40 },
    Measure { scale: :grams, ticks: 20 },
    Measure { scale: :spoons, ticks: 4 },
  ]
  expect written(add_up(measures)) == "60 g + 1 tsp"
}

test "a total has at most one pinch, after its cups and spoons" {
  (scale, pinched) = each((Scale.cups, Scale.pinched_cups), (Scale.spoons, Scale.pinched_spoons))
  pinch = Measure { scale: pinched, ticks: 1 }
  expect written(add_up([pinch, pinch])) == "⅛ tsp"
  for ticks in 1..=400 {
    spooned = Measure { scale, ticks }
    expect written(add_up([pinch, spooned])) == "{shown(scale, ticks)} + 1 pinch"
    expect written(add_up([pinch, spooned, pinch])) == shown(scale, ticks + 1)
    expect add_up([spooned, pinch, pinch]) == [Measure { scale, ticks: ticks + 1 }]
  }
}
