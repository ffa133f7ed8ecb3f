// Puts a scaled dish into words: its ingredient lists, its steps and its shopping list.
part proofs/wording

import big { Nat }
import ./amounts { Version }
import ./cookbook { Dish }
import ./exact { Fraction }
import ./ingredients { Ingredient, ItemKey }
import ./measures { Measure, Scale }
import ./measuring { Reason }
import ./names { Name }
import ./ratio { Ratio }
import ./recipes { Piece }
import ./scaling { Scaled }
import ./settings
import ./shopping

// A stretch of a sentence. A page makes an amount stand out, along with what it's an amount of.
pub type Span =
  | plain(Text)
  | amount(List<Measure>, of: Name)
  | beaten(List<Measure>, of: Name)
  | takes(Nat, of: Name)    // how many to crack for all that its line shows
  | share(Ratio, of: Name)  // of all that the dish makes of a smaller recipe

// Returns its number, if it has one, and its other words.
pub fn Span.written(self) -> (Text?, Text) {
  match self {
    :plain(text) => (none, text)
    :amount([], name) => (none, name.one)
    :amount(amount, name) => {
      is_one = amount is [only] and only.ticks <= if only.scale == :quarters { 4 } else { 1 }
      (measures.written(amount), if is_one { name.one } else { name.many })
    }
    :beaten(amount, name) => (measures.written(amount), "beaten {name.one}")
    :takes(count, name) =>
      (none, " (takes {count} {if count == Nat.from_u64(1) { name.one } else { name.many }})")
    :share(share, name) =>
      (if share == Ratio(1) { "all" } else { share.written() }, "of the {name.one}")
  }
}

// How much some lines show on one scale, of whatever has a name with this key.
pub spec fn ticks_shown(lines: [List<Span>], key: Text, scale: Scale) -> Int {
  lines.sum(line => line.sum(span => span.ticks(key, scale)))
}

pub spec fn Span.ticks(self, key: Text, scale: Scale) -> Int {
  opaque
  match self {
    :amount(amount, name) | :beaten(amount, name) if names.key(name.one) == key =>
      measures.ticks_on(scale, amount)
    else => 0
  }
}

// Whether a line says what it takes just if it has a beaten amount, and that's the fewest that
// supply `count`.
pub spec fn takes_fewest(line: [Span], count: Fraction) -> Bool {
  opaque
  (any span in line { span is :beaten(_, _) }) == (any span in line { span is :takes(_, _) })
    and every span in line {
      if span is :takes(taken, _) { count.rounds_up_to(taken.value()) }
    }
}

// One size of a dish, in one system.
pub type Sheet {
  pub readonly dish: read Dish,
  pub readonly scaled: read Scaled,
  pub readonly version: read Version,
}
  // No page is made from portions that aren't right for its dish and its batch.
  claim @version.is_right_for(@dish, @scaled.plan)

pub fn Sheet.new(dish: Dish, scaled: Scaled, version: Version) -> Sheet {
  proved require version.is_right_for(dish, scaled.plan)

  Sheet { dish, scaled, version }
}

pub fn Sheet.ingredient_list(self, part_at: Int) -> List<List<Span>> {
  // **An ingredient list adds up** to just what `steps` shows.
  claim every key: Text, scale: Scale {
    ticks_shown(result, key, scale) == @version.ticks_in_part(@dish, part_at, key, scale)
  }

  // **A line takes enough eggs** for its portions, and one fewer wouldn't do.
  claim every at, line in result { takes_fewest(line, @count_at(part_at, at)) }

  var lines = List<List<Span>>()
  for at, ingredient in @dish.parts[part_at].recipe.ingredients {
    invariant every key: Text, scale: Scale {
      ticks_shown(lines, key, scale)
        == range_list(0, at).sum(i => @version.ticks_at(@dish, part_at, i, key, scale))
    }

    note = if ingredient.note.is_empty() { "" } else { ", {ingredient.note}" }
    lines.push(with_ending(@listed_amount(part_at, at), note))
  }

  lines
}

spec fn Sheet.count_at(self, part_at: Int, at: Int) -> Fraction {
  @version.parts[part_at][at].exact_count(@dish.parts[part_at].recipe.ingredients[at].handling)
}

fn Sheet.listed_amount(self, part_at: Int, at: Int) -> List<Span> {
  claim every key: Text, scale: Scale {
    result.sum(span => span.ticks(key, scale)) == @version.ticks_at(@dish, part_at, at, key, scale)
  }

  claim takes_fewest(result, @count_at(part_at, at))

  part = @dish.parts[part_at]
  ingredient = part.recipe.ingredients[at]
  measured = @version.parts[part_at][at]
  if cookbook.smaller_recipe(ingredient) is some((file, count)) {
    prove measured.portions.is_empty()
    return [:share(@dish.share(part, file, count), ingredient.name)]
  }

  if not ingredient.is_counted() { return [:amount(measured.total(), ingredient.name)] }
  counted(measured.total(), ingredient.name, measured.count(ingredient.handling))
}

// Writes "2 eggs" or "1 egg + 25 g beaten egg (takes 2 eggs)". `count` is how many that comes to.
fn counted(amount: List<Measure>, name: Name, count: Ratio) -> List<Span> {
  spec unsplit = [Span.amount(amount, name)]
  claim every key: Text, scale: Scale {
    result.sum(span => span.ticks(key, scale)) == unsplit.sum(span => span.ticks(key, scale))
  }

  claim takes_fewest(result, count.value())

  (whole, beaten) = measures.split_counted(amount)
  if beaten.is_empty() { return [:amount(whole, name)] }
  if whole.is_empty() {
    return [:beaten(beaten, name), :takes(count.ceiling(), name)]
  }

  [:amount(whole, name), :plain(" + "), :beaten(beaten, name), :takes(count.ceiling(), name)]
}

pub fn Sheet.shopping_list(self) -> List<List<Span>> {
  // **The shopping list adds up** to just what all the ingredient lists show.
  claim every key: Text, scale: Scale {
    ticks_shown(result, key, scale) == @version.ticks_in_dish(@dish, key, scale)
  }

  // **It takes enough eggs** for all of the recipes' portions, and one fewer wouldn't do.
  claim every line in result { @takes_fewest_in_dish(line) }

  counts = shopping.counts(@dish, @version)
  shopping.list(@dish, @version).map(item => @shopping_line(item, counts))
}

spec fn Sheet.takes_fewest_in_dish(self, line: [Span]) -> Bool {
  opaque
  line.first() is some(:amount(_, name) | :beaten(_, name))
    and takes_fewest(line, @count_in_dish(names.key(name.one)))
}

spec fn Sheet.count_in_dish(self, key: Text) -> Fraction {
  shopping.count_in_parts(@dish, @version, key, @dish.parts.size)
}

fn Sheet.shopping_line(self, item: shopping.Item, counts: Map<Text, Ratio>) -> List<Span> {
  proved require every key: Text { shopping.count_of(counts, key) == @count_in_dish(key) }
  claim every key: Text, scale: Scale {
    result.sum(span => span.ticks(key, scale)) == item.ticks(key, scale)
  }

  claim @takes_fewest_in_dish(result)

  spans: List<Span> = if item.is_counted {
    counted(item.amount, item.name, counts[names.key(item.name.one)])
  } else {
    [:amount(item.amount, item.name)]
  }

  extra = if item.has_extra and not item.amount.is_empty() { ", plus extra" } else { "" }
  times = if item.fixed_lines > 1 { " (×{item.fixed_lines})" } else { "" }
  with_ending(spans, extra + times)
}

fn with_ending(take spans: List<Span>, ending: Str) -> List<Span> {
  claim every key: Text, scale: Scale {
    result.sum(span => span.ticks(key, scale)) == (old spans).sum(span => span.ticks(key, scale))
  }

  claim every count: Fraction {
    takes_fewest(result, count) == takes_fewest(old spans, count)
  }

  if not ending.is_empty() { spans.push(:plain(ending)) }
  spans
}

pub fn Sheet.steps(self, part_at: Int) -> List<List<Span>> {
  spec written = @dish.parts[part_at].recipe.steps
  claim result.size == written.size
  claim every i, step in written {
    result[i].size == step.size
      and every j, piece in step { @is_filled_in(part_at, piece, result[i][j]) }
  }

  // **The steps add up** to just what `ingredient_list` shows.
  claim every key: Text, scale: Scale {
    ticks_shown(result, key, scale) == @version.ticks_in_part(@dish, part_at, key, scale)
  }

  recipe = @dish.parts[part_at].recipe
  lines = recipe.steps.map(step => step.map(piece => @fill(part_at, piece)))
  prove every key: Text, scale: Scale {
    ticks_shown(lines, key, scale) == @version.ticks_in_part(@dish, part_at, key, scale)
  } by {
    steps_add_up(self, part_at, lines, key, scale)
  }

  lines
}

// Whether a span is what a page should have in place of a piece of her step.
pub spec fn Sheet.is_filled_in(self, part_at: Int, piece: Piece, span: Span) -> Bool {
  part = @dish.parts.get(part_at) else return false
  match piece {
    // **Times and temperatures never scale.** Her own words are the same in every size.
    :words(words) => span == :plain(words)
    :temperature(heat) => span is :plain(text) and text == heat.written(@version.system.degrees)
    // **A smaller recipe's pans and servings are its own,** and not those of another part.
    :pan =>
      @scaled.pan(@dish, part) is some(pan) and span == :plain(pan.written(@version.system.length))
    :servings => @scaled.servings(part) is some(count) and span == :plain(count.written())
    // **Within tolerance.** It's close to what she wrote for that step, times the batch.
    :portion(at, nth) => match amounts.needs_of(part, at, @scaled.plan, @version.system).get(nth) {
      some(need) => span is :amount([measure], name) | :beaten([measure], name)
        and (span is :beaten(_, _))
          == (need.kind == :count and measure.scale is not :wholes | :quarters)
        and name == part.recipe.ingredients[at].name
        and need.is_met_by(measure.scale, measure.ticks)
      none => span is :share(_, _)
    }
  }
}

fn Sheet.fill(self, part_at: Int, piece: Piece) -> Span {
  claim @is_filled_in(part_at, piece, result)
  claim every key: Text, scale: Scale {
    result.ticks(key, scale)
      == if piece is :portion(at, nth) {
        portion_ticks(self, part_at, at, nth, key, scale)
      } else {
        0
      }
  }

  // **Nobody measures beaten egg** on a first try, or where she hasn't allowed it.
  claim if result is :beaten(_, _) {
    @scaled.plan.may_beat
      and piece is :portion(at, _)
      and @dish.parts[part_at].recipe.ingredients[at].handling.beaten is not none
  }

  // **Nobody adds a pinch** where she hasn't allowed it, or of something that's counted.
  claim if result is :amount([measure], _) | :beaten([measure], _) and measure.has_pinch() {
    piece is :portion(at, _)
      and @dish.parts[part_at].recipe.ingredients[at].handling.can_be_pinched
      and not @dish.parts[part_at].recipe.ingredients[at].is_counted()
  }

  part = @dish.parts[part_at]
  match piece {
    :words(words) => :plain(words)
    :temperature(heat) => :plain(heat.written(@version.system.degrees))
    :pan => {
      pan = @scaled.pan(@dish, part) else panic("a step's pan is set")
      :plain(pan.written(@version.system.length))
    }
    :servings => :plain((@scaled.servings(part) else panic("a step's servings are set")).written())
    :portion(at, nth) => {
      ingredient = part.recipe.ingredients[at]
      if cookbook.smaller_recipe(ingredient) is some((file, _)) {
        :share(@dish.share(part, file, part.recipe.portions[at][nth]), ingredient.name)
      } else {
        measure = @version.parts[part_at][at].portions[nth].measure()
        if ingredient.is_beaten_on(measure.scale) {
          :beaten([measure], ingredient.name)
        } else {
          :amount([measure], ingredient.name)
        }
      }
    }
  }
}

// What the reader should know about this size, a sentence at a time.
pub fn Sheet.remarks(self) -> List<Text> {
  recipe = @dish.main().recipe
  var remarks = List<Text>()
  if @scaled.plan.batch != @scaled.asked {
    change = @scaled.plan.batch.distance(@scaled.asked).over(@scaled.asked).to_float() * 100.0
    percent = if change < 0.5 { "less than 1" } else { change.to_fixed(0) }
    direction = if @scaled.plan.batch.is_below(@scaled.asked) { "smaller" } else { "larger" }
    remarks.push(
      "The batch is {percent}% {direction} than this size calls for, to suit whole {@whole_things()}."
    )
  }

  beaten = @version.beaten(@dish)
  if not beaten.is_empty() {
    remarks.push(
      "This size doesn't come out in whole {name_each_once(beaten)}. Where an amount is beaten, beat first and then measure."
    )
  }

  if @scaled.size != recipe.sizes[0] {
    original = recipe.sizes[0].written(@version.system.length)
    remarks.push(
      "Times and temperatures are those of the original recipe, for {original}. Start checking early, and go by how it looks."
    )
  }

  remarks
}

// Names what would have been cut without the nudge.
fn Sheet.whole_things(self) -> Text {
  var things = List<Ingredient>()
  for part in @dish.parts {
    factor = part.batches.times(@scaled.asked)
    for at, ingredient in part.recipe.ingredients {
      is_cut = part.recipe.portions[at].any(portion => not portion.times(factor).is_whole())
      if scaling.is_nudged_for(ingredient, @scaled.plan.may_beat) and is_cut {
        things.push(ingredient)
      }
    }
  }

  name_each_once(things)
}

// Names each ingredient where it first comes, as in "vanilla, salt and eggs".
pub fn name_each_once(list: [Ingredient]) -> Text {
  var items = Set<ItemKey>(), spellings = Set<Text>(), named = List<Text>()
  for ingredient in list {
    // Eggs by count and by weight are two items, but "eggs and eggs" would tell a reader nothing.
    name = ingredient.name.many
    if items.add(ingredient.key()) and spellings.add(names.key(name)) { named.push(name) }
  }

  last = named.pop() else return ""
  if named.is_empty() { last } else { "{named.join(", ")} and {last}" }
}

// Says how far the amounts may be from the exact ones.
pub fn Sheet.rounding_note(self) -> Text {
  usual = @dish.main().recipe.tolerance
  var looser = List<Text>(), seen = Set<(Text, Int)>()
  for part in @dish.parts {
    for ingredient in part.recipe.ingredients {
      tolerance = ingredient.handling.tolerance
      if tolerance > usual
          and ingredient.amount is not none
          and cookbook.smaller_recipe(ingredient) is none
          and seen.add((names.key(ingredient.name.many), tolerance)) {
        looser.push("{ingredient.name.many} {settings.percent_text(tolerance)}")
      }
    }
  }

  exceptions = if looser.is_empty() { "" } else { " ({looser.join(", ")})" }
  pinch = if @version.has_pinch() { " A pinch is half of ⅛ tsp." } else { "" }
  "Amounts are rounded by at most {settings.percent_text(usual)}{exceptions}. A cup is 240 ml, a tablespoon 15 ml and a teaspoon 5 ml.{pinch}"
}

// Tells the cook, in the terminal, why an ingredient kept a size back.
pub fn explain(reason: Reason, dish: Dish) -> Text {
  ingredient = reason.ingredient
  file = dish.parts[reason.place.part_at].file
  tolerance = settings.percent_text(ingredient.handling.tolerance)
  is_whole = reason.failure.scale == :wholes
  nearest = if is_whole { "no whole number" } else { "no measure in {reason.system.name}" }
  "{ingredient.name.many} ({file}:{ingredient.line}): a step needs {reason.failure.need()}, and {nearest} is within {tolerance} of that"
}
