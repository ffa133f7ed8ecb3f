// Combines the ingredient lists of a dish and its smaller recipes.
import ./cookbook { Dish }
import ./measures { Measure, Scale }
import ./names { Name }
import ./scaling { Version }

// `has_extra` is true if some recipe also lists it with no amount, as in "butter, for the pan".
pub data Item { name: Name, amount: List<Measure> = [], has_extra: Bool = false }

pub spec fn Item.ticks(self, key: Text, scale: Scale) -> Int {
  if names.key(@name.one) == key { measures.ticks_on(scale, @amount) } else { 0 }
}

// The amounts are sums of the very portions that the steps show.
pub fn list(dish: Dish, version: Version) -> List<Item> {
  proved require version.has_shape_of(dish)
  claim every key: Text, scale: Scale {
    result.sum(item => item.ticks(key, scale)) == version.ticks_in_dish(dish, key, scale)
  }

  // She buys 1 cup of butter, and not ½ cup + ½ cup.
  claim every item in result { measures.is_combined(item.amount) }

  counted = counted_names(dish)
  var items = Map<(Text, Bool), Item>()
  for part_at, part in dish.parts {
    invariant every key, item in items { names.key(item.name.one) == key.0 }
    invariant every _, item in items { measures.is_combined(item.amount) }
    invariant every key: Text, scale: Scale {
      items.values().sum(item => item.ticks(key, scale))
        == range_list(0, part_at).sum(i => version.ticks_in_part(dish, i, key, scale))
    }

    for at, ingredient in part.recipe.ingredients {
      invariant every key, item in items { names.key(item.name.one) == key.0 }
      invariant every _, item in items { measures.is_combined(item.amount) }
      invariant every key: Text, scale: Scale {
        items.values().sum(item => item.ticks(key, scale))
          == range_list(0, part_at).sum(i => version.ticks_in_part(dish, i, key, scale))
            + range_list(0, at).sum(i => version.ticks_at(dish, part_at, i, key, scale))
      }

      if cookbook.smaller_recipe(ingredient) is not none { continue }

      // "Eggs, for brushing" is extra to "1 egg".
      if ingredient.amount is none and counted.get(names.key(ingredient.name.one)) is some(name) {
        items.get_or_insert((names.key(name.one), true), Item { name }).has_extra = true
        continue
      }

      edit item = items.get_or_insert(ingredient.key(), Item { name: ingredient.name })
      item.amount = measures.add_up(item.amount + version.parts[part_at][at].total())
      if ingredient.amount is none { item.has_extra = true }
    }
  }

  items.values()
}

// The names of the things that are counted, by the key of either form.
fn counted_names(dish: Dish) -> Map<Text, Name> {
  var found = Map<Text, Name>()
  for part in dish.parts {
    for ingredient in part.recipe.ingredients {
      if not ingredient.is_counted() { continue }
      for key in ingredient.name.keys() {
        if not found.has(key) { found[key] = ingredient.name }
      }
    }
  }

  found
}
