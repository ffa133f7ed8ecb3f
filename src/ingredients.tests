fn parsed(text: Str, grams_per_cup: Ratio? = none) -> Ingredient {
  parse(1, text, name => Handling {
    tolerance: 500,
    grams_per_cup,
    can_be_cut: name.one == "lemon",
  })
}

test "reads a name, a note and an amount" {
  eggs = parsed("3 large eggs, beaten, then strained")
  expect eggs.name == Name { one: "large egg", many: "large eggs" }
  expect eggs.note == "beaten, then strained"
  expect parsed("1 cup of 2% milk").name.one == "2% milk"
  expect parsed(`2 cans of tomatoes, {=14 oz} each`).note == "14 oz each"
  expect parsed("1 cup V8 juice").name.one == "V8 juice"
  expect parsed("1/2 lemon").name.many == "lemons"
  expect parsed("salt, to taste").amount is none
}

test "refuses a line that would be wrong in another size" {
  text = each(
    "1 cup butter (2 sticks)",
    "2-3 cups flour",
    "2 to 3 eggs",
    "juice of 2 lemons",
    "1,5 l milk",
    "2 cups flour, or 250 g",
    "1/2 egg",
    "0 g salt",
    "2 cups",
    `1 cup milk, {pan}`,
  )
  expect parsed(text) fails Problem { .. }
}

test "a unit of one letter isn't taken for something that's counted" {
  expect parsed(each("2 c flour", "1 T. sugar", "1 t salt")) fails Problem { .. }
  expect parsed("2 T-bone steaks").is_counted()
  expect not parsed("2 dl milk").is_counted()
}

test "a name finds an ingredient exactly, or else by its ending" {
  index = Index([
    parsed("1 cup sugar"),
    parsed("1 cup brown sugar"),
    parsed("1 cup rye flour"),
    parsed("1 cup oat flour"),
    parsed("2 large eggs"),
  ])
  expect index.find("Sugar") == [0]
  expect index.find("flour") == [2, 3]
  expect index.find("egg") == [4]
  expect index.find("our").is_empty()
}

expect Index([parsed("1 egg"), parsed("2 eggs")]) fails Mistake { .. }

// Shares out a cup of sugar, and returns the milliliters or the problem.
fn shared_out(step: Str, grams_per_cup: Ratio? = none) -> Text {
  sugar = parsed("1 cup sugar", grams_per_cup)
  uses = marks.parse(step).filter_map(mark => if mark is :ingredient(_, use) { use } else { none })
  portions = sugar.portions(sugar.amount else panic("it has an amount"), uses) catch e {
    return e.message
  }

  portions.map(portion => portion.written()).join(" ")
}

test shared_out {
  `{sugar}`                                  => "240"
  `{rest of sugar} {2 tbsp sugar} {1/3 of sugar}` => "130 30 80"
  `{50 g sugar} {3/4 cup sugar}`, Ratio(200) => "60 180"
  ""                                         => "no step uses the sugar"
  `{1/4 cup sugar} {half of sugar}`          => "the steps use only ¾ of the sugar"
  `{sugar} {1/2 cup sugar}`                  => "the steps use 1½ times the sugar that's listed"
  `{sugar} {rest of sugar}`                  => `none of the sugar is left for "the rest"`
  `{rest of sugar} {rest of sugar}`          => "more than one step uses the rest of the sugar"
  `{2 sugar}`                                => "the list gives the sugar by volume, but a step gives it by count"
}

expect shared_out(`{200 g sugar}`).ends_with(`Add a setting such as "cup of sugar: 125 g"`)

test "a size or a temperature isn't scaled as if it were an amount" {
  expect parsed(each("9-inch pie crust", "110°F water")) fails Problem { .. }
}

type Figure = Int where 1 <= it <= 500

test "a figure that describes an ingredient is refused, or can be marked" (figure: Figure) {
  measures = "in inch Inch cm mm centimeter centimetres F degree degrees min minutes hr hour HOURS"
  signs = [
    `"`,
    "”",
    "\u{2033}",
    "°F",
    "° C",
    "ºC",
    "℃",
    "-ounce",
    "-lb",
    "–quart",
    " quart-size",
    "-egg",
  ]
  var endings = signs.map(sign => Text(sign))
  for measure in measures.words() {
    for joint in ["", " ", "-"] { endings.push(joint + measure) }
  }

  for ending in endings {
    expect parsed("{figure}{ending} crust") fails Problem { .. }

    marked = parsed("2 \{={figure}{ending}} crusts")
    expect marked.amount?.amount == Ratio(2) and marked.name.one == "{figure}{ending} crust"
  }
}

test "a name that only starts like a measure is still scaled" {
  text = each(
    "2 in-shell walnuts",
    "2 mint leaves",
    "2 inches ginger",
    `2 {=cm} ginger`,
    `2 "Granny Smith" apples`,
    "2 - eggs",
    "2 cups minute rice",
  )
  expect parsed(text).amount is not none
}

fn problem_with(text: Str) -> Text {
  _ = parsed(text) catch e { return e.message }
  "none"
}

test "of two faults in a line, the same one is always reported" {
  (text, start) = each(
    (`1 heaping cup sugar, {0 g}`, `{0 g} uses nothing`),
    (`0 cups sugar, or 1 level tbsp`, `"1 level tbsp" can't be scaled`),
    (`0 c sugar`, "an amount can't be 0"),
    (`9-inch {=deep, round} crust`, "it starts with a size"),
    (`1 cup {pan} or 2 {=big, red} figs`, `a { has no } after it`),
    (`1 cup {pan} or 2 figs`, "only steps can have marks"),
    (`1 cup figs or 2, {pan}`, `"2" wouldn't be scaled`),
    (`1 cup, or 2`, `"2" wouldn't be scaled`),
    (`1/2, big`, "the ingredient has no name"),
  )
  expect problem_with(text).starts_with(start)
}

test "an amount that goes on in words is refused, with how to write it" (figure: Figure) {
  endings = "and a half cups flour|and 1/2 cups flour|and ½ cup milk|and-a-half lemons|dozen eggs|dozen, beaten|dozen"
  for amount in ["{figure}", "{figure} 1/2", "½", "{figure} cups"] {
    for lower in endings.split('|') {
      for ending in [Text(lower), lower.upper_ascii(), lower[..1].upper_ascii() + lower[1..]] {
        for joint in [" ", "\t ", "-"] {
          problem = problem_with(amount + joint + ending)
          expect problem.contains(`"1 1/2 cups"`) and problem.contains(`"12 eggs"`)
        }
      }
    }
  }
}

test "a name may have those words further on, or start with their letters" {
  text = each(
    "2 andouille sausages",
    "12 Andes mints",
    "1 cup half and half",
    "2 salt and pepper crackers",
    "12 eggs, a dozen in all",
    "salt and pepper",
  )
  expect problem_with(text) == "none"
}
