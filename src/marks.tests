fn count(top: Int, bottom: Int) -> Use {
  :quantity(Quantity { kind: :count, amount: Ratio(top, bottom) })
}

test parse_mark {
  "the flour"         => :ingredient("flour", :all)
  "70% chocolate"     => :ingredient("70% chocolate", :all)
  "rest of the sugar" => :ingredient("sugar", :rest)
  "half of milk"      => :ingredient("milk", :share(Ratio(1, 2)))
  "half and half"     => :ingredient("half and half", :all)
  "1/3 of the eggs"   => :ingredient("eggs", :share(Ratio(1, 3)))
  "2 of the eggs"     => :ingredient("eggs", count(2, 1))
  "1/2 lemon"         => :ingredient("lemon", count(1, 2))
  "=2 tbsp"           => :fixed("2 tbsp")
  "servings"          => :servings
}

expect parse_mark("1/2 cup of sugar")
  == :ingredient("sugar", :quantity(Quantity { kind: :volume, amount: Ratio(120) }))

expect parse(`Butter {pan}.`) == [:words("Butter "), :pan, :words(".")]

test "marks are cut at the first comma outside braces" {
  expect cut_at_comma(parse(`{=1} egg, cold, {=50 g, or so}`))
    == ([:fixed("1"), :words(" egg")], [:words(" cold, "), :fixed("50 g, or so")])
  expect cut_at_comma(parse("salt")) == ([:words("salt")], [])
}

test "refuses loose braces and empty portions" {
  expect parse(each(`Add {flour`, `Add flour}`, `Add {0 g flour}`)) fails Problem { .. }
}
