// Combines the ingredient lists of a dish and its smaller recipes.
import ./amounts { Version }
import ./cookbook { Dish }
import ./exact { Fraction, fraction }
import ./ingredients { Ingredient, ItemKey }
import ./measures { Measure, Scale }
import ./names { Name }
import ./ratio { Ratio }

// `has_extra` is true if some recipe also lists it with no amount, as in "butter, for the pan".
// `fixed_lines` counts those of such lines that say how much, as in "{=1} egg, for brushing".
pub data Item {
  name: Name,
  is_counted: Bool,
  amount: List<Measure> = [],
  has_extra: Bool = false,
  fixed_lines: Int = 0,
}

fn Item.add_extra(edit self, ingredient: Ingredient) {
  @has_extra = true
  if ingredient.is_fixed { @fixed_lines += 1 }
}

pub spec fn Item.ticks(self, key: Text, scale: Scale) -> Int {
  if names.key(@name.one) == key { measures.ticks_on(scale, @amount) } else { 0 }
}

// The amounts are sums of the very portions that the steps show.
pub fn list(dish: Dish, version: Version) -> List<Item> {
  proved require version.has_shape_of(dish)
  claim every key: Text, scale: Scale {
    result.sum(item => item.ticks(key, scale)) == version.ticks_in_dish(dish, key, scale)
  }

  // She buys 1 cup of butter, and not ½ cup + ½ cup.
  claim every item in result { measures.is_combined(item.amount) }

  counted = counted_names(dish)
  var items = Map<ItemKey, Item>()
  for part_at, part in dish.parts {
    invariant every key, item in items { names.key(item.name.one) == key.name }
    invariant every _, item in items { measures.is_combined(item.amount) }
    invariant every key: Text, scale: Scale {
      items.values().sum(item => item.ticks(key, scale))
        == range_list(0, part_at).sum(i => version.ticks_in_part(dish, i, key, scale))
    }

    for at, ingredient in part.recipe.ingredients {
      invariant every key, item in items { names.key(item.name.one) == key.name }
      invariant every _, item in items { measures.is_combined(item.amount) }
      invariant every key: Text, scale: Scale {
        items.values().sum(item => item.ticks(key, scale))
          == range_list(0, part_at).sum(i => version.ticks_in_part(dish, i, key, scale))
            + range_list(0, at).sum(i => version.ticks_at(dish, part_at, i, key, scale))
      }

      if cookbook.smaller_recipe(ingredient) is not none { continue }

      empty = empty_item(ingredient, counted)
      edit item = items.get_or_insert(ItemKey(empty.name, empty.is_counted), empty)
      if ingredient.amount is none {
        item.add_extra(ingredient)
      } else {
        item.amount = measures.add_up(item.amount + version.parts[part_at][at].total())
      }
    }
  }

  items.values()
}

// The item that a line belongs to, with nothing in it yet. A line with no amount joins the thing
// that's counted, if there is one, so "eggs, for brushing" is extra to "1 egg".
fn empty_item(ingredient: Ingredient, counted: Map<Text, Name>) -> Item {
  if ingredient.amount is none and counted.get(names.key(ingredient.name.one)) is some(name) {
    return Item { name, is_counted: true }
  }

  Item { name: ingredient.name, is_counted: ingredient.is_counted() }
}

// How many of each counted thing the dish uses, by its name's key. Each recipe's beaten amounts go
// by its own setting. Nothing is rounded yet, since the cake's leftover egg can go in the glaze.
pub fn counts(dish: Dish, version: Version) -> Map<Text, Ratio> {
  proved require version.has_shape_of(dish)
  claim every key: Text {
    count_of(result, key) == count_in_parts(dish, version, key, dish.parts.size)
  }

  var found = Map<Text, Ratio>()
  for part_at, part in dish.parts {
    invariant every key: Text {
      count_of(found, key) == count_in_parts(dish, version, key, part_at)
    }

    for at, ingredient in part.recipe.ingredients {
      invariant every key: Text {
        count_of(found, key) == count_before(dish, version, key, part_at, at)
      }

      if not ingredient.is_counted() { continue }
      key = names.key(ingredient.name.one)
      count = version.parts[part_at][at].count(ingredient.handling)
      found[key] = (found.get(key) else Ratio(0)).plus(count)
    }
  }

  found
}

pub spec fn count_of(found: Map<Text, Ratio>, key: Text) -> Fraction {
  found.get(key)?.value() else fraction(0, 1)
}

pub spec fn count_in_parts(dish: Dish, version: Version, key: Text, part_count: Int) -> Fraction {
  count_before(dish, version, key, part_count, 0)
}

// How many are used by the counted ingredients with this key that come before a place in the dish.
spec fn count_before(dish: Dish, version: Version, key: Text, part_at: Int, at: Int) -> Fraction {
  decreases (part_at, at)

  if at <= 0 {
    earlier = dish.parts.get(part_at - 1) else return fraction(0, 1)
    return count_before(dish, version, key, part_at - 1, earlier.recipe.ingredients.size)
  }

  part = dish.parts.get(part_at) else return fraction(0, 1)
  before = count_before(dish, version, key, part_at, at - 1)
  ingredient = part.recipe.ingredients.get(at - 1) else return before
  measured = version.parts.get(part_at)?.get(at - 1) else return before
  if not ingredient.is_counted() or names.key(ingredient.name.one) != key { return before }
  before.plus(measured.exact_count(ingredient.handling))
}

// The names of the things that are counted, by the key of either form.
fn counted_names(dish: Dish) -> Map<Text, Name> {
  var found = Map<Text, Name>()
  for part in dish.parts {
    for ingredient in part.recipe.ingredients {
      if not ingredient.is_counted() { continue }
      for key in ingredient.name.keys() {
        if not found.has(key) { found[key] = ingredient.name }
      }
    }
  }

  found
}
