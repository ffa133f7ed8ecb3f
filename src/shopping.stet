// Combines the ingredient lists of a dish and its smaller recipes.
import ./cookbook { Dish }
import ./measures { Measure }
import ./names { Name }
import ./scaling { Version }

// `has_extra` is true if some recipe also lists it with no amount, as in "butter, for the pan".
pub data Item { name: Name, amount: List<Measure> = [], has_extra: Bool = false }

// The amounts are sums of the very portions that the steps show.
pub fn list(dish: Dish, version: Version) -> List<Item> {
  var items = Map<(Text, Bool), Item>()
  for part_at, part in dish.parts {
    for at, ingredient in part.recipe.ingredients {
      if cookbook.smaller_recipe(ingredient) is not none { continue }

      edit item = items.get_or_insert(ingredient.key(), Item { name: ingredient.name })
      item.amount = measures.add_up(item.amount + version.parts[part_at][at].total())
      if ingredient.amount is none { item.has_extra = true }
    }
  }

  items.values()
}
