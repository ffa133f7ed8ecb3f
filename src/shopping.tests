import ./samples { recipe }

test "adds up what the cake and its frosting share, and leaves out the frosting itself" {
  dish = samples.dish([
    (
      "cake.recipe",
      recipe("serves: 8", "1/2 cup Butter; 3 eggs; 1 batch frosting; butter, for the pan; salt"),
    ),
    ("frosting.recipe", recipe("", "4 tbsp butter; 1 egg; 1 batch glaze")),
    ("glaze.recipe", recipe("", "4 oz egg")),
  ])
  version = samples.scaled(dish).versions[0]
  expect list(dish, version)
      .map(item => "{item.name.one}: {measures.written(item.amount)}: {item.has_extra}")
    == ["egg: 4 oz: false", "butter: ¾ cup: true", "egg: 4: false", "salt: : true"]
}

// The shopping list of a cake and its glaze, with a + after each item that needs extra.
fn items_for(cake: Str, glaze: Str) -> List<Text> {
  dish = samples.dish([
    ("cake.recipe", recipe("serves: 8", "1 batch glaze; {cake}")),
    ("glaze.recipe", recipe("", glaze)),
  ])
  list(dish, samples.scaled(dish).versions[0]).map(item => {
    "{measures.written(item.amount)} {item.name.many}{if item.has_extra { "+" } else { "" }}".trim()
  })
}

test "an egg for brushing is extra to the other eggs" {
  expect items_for("3 eggs", "egg, for brushing") == ["3 eggs+"]
}

table Listed   | line: Str             | food: Str {
  one_egg      | "1 Egg"               | "egg"
  eggs         | "3 eggs"              | "egg"
  egg_wash     | "egg, for brushing"   | "egg"
  spare_eggs   | "EGGS, if it's dry"   | "egg"
  cherries     | "2 cherries"          | "cherr"
  cherry       | "cherry, to top"      | "cherr"
  butter       | "1 cup butter"        | "butter"
  butter_grams | "200 g Butter"        | "butter"
  grease       | "butter, for the pan" | "butter"
}

type Listing = List<Listed> where 1 <= it.size <= 6

test "each food is one item, which needs extra just if some line has no amount" (drawn: Listing) {
  // Only a count links "egg" to "eggs", so the cake has some.
  var files = List<(Text, Text)>(), cake: List<Text> = ["2 eggs"]
  for at, listed in drawn {
    files.push(("part{at}.recipe", recipe("", listed.line)))
    cake.push("1 batch part{at}")
  }

  files.push(("cake.recipe", recipe("serves: 8", cake.join("; "))))
  dish = samples.dish(files)
  items = list(dish, samples.scaled(dish).versions[0])
  for food in ["egg", "cherr", "butter"] {
    lines = drawn.filter(listed => listed.food == food)
    found = items.filter(item => item.name.one.lower_ascii().starts_with(food))
    expect found.size == Int(food == "egg" or not lines.is_empty())
    expect found.any(item => item.has_extra) == lines.any(listed => listed.line.has(','))
  }
}
