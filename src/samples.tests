// Short recipes and helpers for other tests.
import ./cookbook { Dish }
import ./recipes
import ./scaling { Scaled }
import ./settings { Settings }

// A recipe with these settings, ingredients and steps, which are each split at "; ". If no steps
// are given, one step uses it all.
pub fn recipe(settings: Str, ingredients: Str, steps: Str = "") -> Text {
  marks =
    ingredients.split_text("; ").filter(line => line.bytes[0].is_digit()).map(line => "\{{line}}")
  method = if steps.is_empty() { "Mix {marks.join(", ")}." } else { Text(steps) }
  "title: Sample; {settings}; ingredients:; {ingredients}; steps:; {method}".replace("; ", "\n")
}

// The first dish of these files.
pub fn dish(files: [(Text, Text)], kitchen: Str = "tolerance: 5%") -> Dish {
  dishes = cookbook.read(kitchen, files) catch e { panic("{e.lines[0]}") }
  dishes[0]
}

// A dish in its `nth` size, or else in its last.
pub fn scaled(dish: Dish, nth: Int? = none) -> Scaled {
  sizes = dish.main().recipe.sizes
  scaling.scale(dish, sizes[nth else (sizes.size - 1)]) catch _ { panic("it isn't withheld") }
}

// Tests change a few of its words. Its list starts on line 8, and its steps on line 13.
pub const scones = """
  title: Scones
  serves: 8
  pan: 20 cm square
  sizes: 12 servings, 20 x 30 cm, 20cm square
  tolerance: 5%

  Ingredients:
  300 g plain flour
  2 large eggs
  salt, to taste

  Steps:
  Mix \{rest of the flour}, \{eggs} and salt. Cut into \{servings} pieces.
  Dust \{pan} with \{20 g flour}, and top each with \{=1 tsp} of jam. Bake for 12 minutes.
  """

// What's wrong with a recipe, after the line that's at fault or a 0.
pub fn first_mistake(text: Str) -> Text {
  _ = recipes.parse(text, Settings {}) catch e { return "{e.line else 0}: {e.message}" }
  "none"
}

// One of some choices, which are split at |, for a number that a test has drawn.
pub fn pick(choices: Str, nth: u8) -> Text {
  list = choices.split('|').list()
  list[Int(nth) % list.size]
}
