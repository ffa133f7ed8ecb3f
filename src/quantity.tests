fn described(text: Str) -> Text {
  (quantity, rest) = parse_start(text) else return "none"
  "{quantity.kind.name} {quantity.amount.written()}: {rest}"
}

test described {
  "1 1/2 cups flour"      => "volume 360: flour"
  "1 cup + 2 Tbsp. sugar" => "volume 270: sugar"
  "1 cup plus 1 tsp milk" => "volume 245: milk"
  "2 fl. oz cream"        => "volume 60: cream"
  "1 cup 2% milk"         => "volume 240: 2% milk"
  "250g butter"           => "weight 250: butter"
  "1 cup + 5 g salt"      => "volume 240: + 5 g salt"
  "3 large eggs"          => "count 3: large eggs"
  "2 gâteaux"             => "count 2: gâteaux"
  "salt"                  => "none"
}

expect parse_start("1 lb 4 oz") == parse_start("20 ounces")
expect parse_start("16 oz") == parse_start("453.59237 g")

test "a cup's weight converts both ways, and nothing converts without it" {
  half_cup = Quantity { kind: :volume, amount: Ratio(120) }
  expect half_cup.as_kind(:weight, Ratio(200)) == Ratio(100)
  expect Quantity { kind: :weight, amount: Ratio(100) }.as_kind(:volume, Ratio(200)) == Ratio(120)
  expect half_cup.as_kind(:weight, none) is none
  expect half_cup.as_kind(:count, Ratio(200)) is none
}

expect parse_start("70% chocolate") is none
expect find("Bake 12.5 minutes, add 1½ cups milk", (kind, _) => kind != :count) == "1½ cups"

test "an amount that's given again in another unit isn't added to itself" {
  expect described("225g 8oz butter") == "weight 225: 8oz butter"
  expect described("1/2 cup 8 tbsp butter") == "volume 120: 8 tbsp butter"
}
