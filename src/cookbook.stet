// A folder of recipes, in which one may use others, as a cake uses its frosting.
import unicode
import ./ingredients { Ingredient }
import ./mistakes { Mistake }
import ./ratio { Ratio }
import ./recipes { Recipe }
import ./settings { Settings }

pub const kitchen_file = "kitchen.txt"
pub const extension = ".recipe"

// `batches` of the recipe in `file` go into one batch of the dish.
pub data Part { file: Text, recipe: Frozen<Recipe>, batches: Ratio }

// A recipe with all the smaller ones that it needs. Each comes once, before any that uses it.
pub data Dish { parts: List<Part> } where parts.size > 0

pub fn Dish.main(self) -> read Part { @parts[@parts.size - 1] }

// The mistakes in the folder, each as a line for the cook.
pub data Mistakes { lines: List<Text> }

// Returns a dish for each recipe that has a size. `files` has each recipe's file name and text.
pub fn read(kitchen_text: Str, files: [(Text, Text)]) -> List<Dish> {
  kitchen = settings.parse(kitchen_text) catch e {
    fail Mistakes { lines: [located(kitchen_file, e)] }
  }

  var book = Map<Text, Frozen<Recipe>>(), lines = List<Text>()
  for (file, text) in files {
    book[file] = Frozen.of(recipes.parse(text, kitchen) catch e {
      lines.push(located(file, e))
      continue
    })
  }

  if not lines.is_empty() { fail Mistakes { lines } }

  var dishes = List<Dish>(), used = Set<Text>()
  for file, recipe in book {
    dish = assemble(file, book)
    if recipe.sizes.is_empty() { continue }
    used.extend(dish.parts.map(part => part.file))
    dishes.push(dish)
  }

  if book.keys().first_where(file => not used.has(file)) is some(file) {
    fail mistake_in(file, none, `it needs "serves" or "pan", since no recipe with pages uses it`)
  }

  dishes
}

fn located(file: Str, mistake: Mistake) -> Text {
  place = if mistake.line is some(line) { "{file}:{line}" } else { file }
  "{place}: {mistake.message}"
}

fn mistake_in(file: Str, line: Int?, message: Str) -> Mistakes {
  Mistakes { lines: [located(file, Mistake { line, message })] }
}

// For "1 batch chocolate frosting", returns chocolate-frosting.recipe and the number of batches.
pub fn smaller_recipe(ingredient: Ingredient) -> (Text, Ratio)? {
  claim (result is not none) == (ingredient.amount?.kind == :batch)

  amount = try ingredient.amount
  if amount.kind != :batch { return none }
  (unicode.lower(ingredient.name.one).words().list().join("-") + extension, amount.amount)
}

fn assemble(file: Str, book: Map<Text, Frozen<Recipe>>) -> Dish {
  var visited = Map<Text, Bool>(), order = List<Text>()
  visit(file, book, edit visited, edit order)

  // Going backward, a recipe's own batches are complete before they're passed down.
  var batches = Map.of_pairs([(Text(file), Ratio(1))])
  for user in reverse order {
    for (smaller, count) in book[user].ingredients.filter_map(smaller_recipe) {
      batches[smaller] = batches[user].times(count).plus(batches.get(smaller) else Ratio(0))
    }
  }

  Dish { parts: order.map(name => Part { file: name, recipe: book[name], batches: batches[name] }) }
}

// Adds a recipe to `order`, after those that it uses. `visited` says whether each is finished.
fn visit(
  file: Str,
  book: Map<Text, Frozen<Recipe>>,
  edit visited: Map<Text, Bool>,
  edit order: List<Text>,
) {
  visited[file] = false
  for ingredient in book[file].ingredients {
    (smaller, _) = smaller_recipe(ingredient) else continue
    if not book.has(smaller) {
      fail mistake_in(file, ingredient.line, "there's no {smaller}")
    }

    match visited.get(smaller) {
      none => visit(smaller, book, edit visited, edit order)
      some(false) => fail mistake_in(file, ingredient.line, "{smaller} would be part of itself")
      some(true) => {}
    }
  }

  visited[file] = true
  order.push(file)
}

// What share of all that the dish makes of a smaller recipe is `count` batches for each of
// `user`'s.
pub fn Dish.share(self, user: Part, smaller: Str, count: Ratio) -> Ratio {
  made = @parts.first_where(part => part.file == smaller) else panic("a dish has all of its parts")
  user.batches.times(count).over(made.batches)
}
