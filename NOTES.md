# Notes

## Open questions
None.

## Rules that must always hold
README.md's known limits are the only exceptions.

1. The portions in the steps add up exactly to the ingredient list, and the ingredient lists add up
   exactly to the shopping list. That also accounts for every line that has no amount to scale and has `{=...}`
   before any comma, as often as the page's ingredient lists have it.
2. No amount, whole or beaten, is further from the exact one than my tolerance. If that can't be done, the
   size isn't published, and I'm told which ingredients are why. The index names every one, and each only once.
3. Oven temperatures and baking times are never multiplied by the batch size.
4. No page counts out part of an egg, or asks for a measure that kitchens don't own.
5. A batch is never nudged further than I allow, and it's the same batch in every system.
6. Eggs are never blamed for a size if a batch within my nudge suits them and all else that has to be whole.
   If the second try then can't measure them beaten, the size keeps the first try's reasons.
7. Nobody measures beaten egg in a size that would be published with whole ones, or where I haven't allowed it.
8. The eggs that a line says it takes are always enough for what it shows, and one fewer never is.
9. A page only has a pinch that I didn't write, or the note on one, if "can be pinched" allows it. A step's
   portion only gets one if none of that system's other measures would do, and no portion has two.
10. Unless I've marked it as the same in every size, no page has an amount with "heaping", or another of
    README.md's words, between its number and its unit. Nor, apart from README.md's exceptions, does a step have
    an unmarked number with two words or fewer between it and a unit or counted ingredient.
11. No step or ingredient is ever published with a brace in it.
12. Without "pans of", a pan's label never means several pans unless its first number is less than all of its
    others. So a round or square pan's width and smaller depth are never taken for several pans.
13. A smaller recipe's pans and servings on a page are the ones for the amount of it that's made.
14. A file that the command didn't write is never replaced or removed.

## Other rules
### Reading a recipe
- A cup is 240 ml, a tablespoon 15 ml and a teaspoon 5 ml, in every system. Pints, quarts and gallons are the
  US ones: 2, 4 and 16 cups. In the list, a unit that README.md doesn't give is counted, as in "1 pinch salt",
  "1 big tsp" or "1 slightly rounded tsp".
- Two amounts with no "+" between them are only added if the second is at most half of the first, or is what's
  left over from whole units, as in "1 lb 12 oz". "225 g 8 oz" is refused.
- A plural only changes a name's last word, unless one such as "can" or "clove" comes first.
- A mark only finds what has an amount. So {butter} never means "butter, for the pan", and may mean
  "1 cup peanut butter".
- Special spaces, digits and fractions, as in a pasted "1¹⁄₂ cups", are read and shown as plain ones. Soft
  hyphens and zero-width spaces are dropped.
- A recipe's settings come before kitchen.txt's, but a tolerance that names an ingredient comes before
  any that doesn't.
- A smaller recipe keeps its own tolerances, cup weights, and "beaten" and "can be pinched" settings, or the
  kitchen's. It takes the nudge and the systems of the recipe that uses it. So a cake's "tolerance for frosting" is
  refused, and one in kitchen.txt doesn't reach a batch of it. If it's needed twice it's made once, and steps use
  shares of it, such as ⅓.

### Refusals
- Each `{` has to be closed before the next one, in a step or an ingredient's line.
- A heaped amount is also refused in capitals, with several of the words, with hyphens or parentheses around them, or
  with c, t or T as its unit. It's only marked if its number is inside `{=...}`. "1 generous batch" is
  refused as an ingredient, but a step may say "fry in 2 generous batches". "{servings} heaping tbsp" is
  refused, and a title isn't checked.
- "And" and "dozen" are refused in any case, and after a unit too, as in "1 cup and a half".
- An ingredient's line is refused if a hyphen joins its amount to a word, or if its number is in inches,
  centimeters, degrees, minutes or hours. To scale a length, write "2 inches ginger" or "2 {=cm} ginger".
- Outside braces in a step, "2 T", "2 t" and "2 c" are refused like other amounts. From 10 up, C is taken
  for Celsius if it's the first word after the number.
- The words after a number in a step are letters and hyphens, and "batches" is one like any other. Only marking
  the number itself lets it through, so "2 {=more} eggs" is refused. So are "8-ounce package" and "12-cup tin".
- The list can only have part of a thing, as in "1/2 egg", if it can be cut. An ingredient that could be both beaten
  and cut is refused.

### Rounding
- The tolerance is measured from the nudged batch, and applies to each step's portion, so each step gets whole eggs,
  or else beaten egg. A list's amount is the sum of its portions, which may mix measures, as in "32 g + 1 tbsp".
- If a size fails in just one measuring system, all of it is withheld.
- The smallest measures are ⅛ tsp, 1 g, 5 ml and ⅛ oz, or a pinch where it's allowed.
- Within the tolerance, an easy measure is preferred to an awkward one that's a little closer. But a batch of
  exactly one doesn't round an amount that comes out exactly in the measure chosen for it.
- A volume of under 3 tbsp is spooned where that's close enough, and is never weighed in ounces. No
  volume is weighed on a page in cups, or if it weighs under 5 g. A weight that cups or ounces can't show
  falls back to grams.
- A pinch goes wherever spoons could, so it may follow cups, as in "¼ cup + 1 pinch", and a listed weight needs her
  cup weight. A list adds pinches in with the spoons, so two of them make "⅛ tsp". The page still has the note on
  a pinch, since its steps show one.
- A converted temperature is shown beside hers. Only multiples of 25 from 250°F, and of 10 from 120°C, convert to
  the nearest 5 degrees. Any other goes to the nearest one, so `{175°C}` is 347°F.

### The nudge and beaten egg
- The nudge is only for whole things, and `nudge: 0%` turns it off. It's never used when they're whole already, or
  for things that can be cut. A size may be withheld for its salt, though a slightly different batch would have
  suited it. She'd sooner loosen the salt's tolerance.
- The nudge goes to the batch whose counted things are nearest to whole. It chooses among those that round one of
  them up or down, and the two at its limit, so it can go to its limit where less would do. If none of those suits
  them all, it goes as far as it has to, within her limit.
- A pinch may be used at any batch that's tried. So allowing it can move a published size to a batch that suits
  its eggs better, or from beaten egg to whole ones.
- A size that whole eggs can't make gets a second try, which is nudged only for whole things that can't be
  beaten. A portion is then beaten, all of it, just if no whole number is within its tolerance. It's measured as a
  weight would be, by the cup weight that the "beaten" setting implies, and not by "cup of egg".
- A "beaten" setting does nothing for an ingredient that isn't counted. Its "no" may be in any case.
- What a line takes is worked out from its rounded amounts, so it may differ between systems. The shopping list
  rounds up just once, since the cake's leftover egg can go in the glaze. If one recipe cuts what another beats, it
  adds the quarters in first.

### Pans and servings
- "3 pans of 4 in round" and "3 x 4 in round" are one size, whose pages are named 3x4in-round. "1 pan of" is
  read too, but "2 pans of 3 x 6 in round" is refused. Every refusal of a pan suggests "pans of". A depth that's
  written first is taken for a count, so "3 x 9 x 5 in" is three pans.
- Up to nine pans are written like "two 9-inch round pans", and more like "12 pans (2-inch round)" or
  "12 pans (5 × 3-inch)", on pages and in the terminal.
- A size in servings gets more or fewer of the recipe's pans if that comes out even, and otherwise wider or
  narrower ones, so the batter keeps its depth.
- For sharing pans, "9 x 13 in" is "13 x 9 in", and "9 x 9 in" is "9 in square", though as sizes each has its own
  wording and pages. Pans that only have the same area, or are in different units, are different.
- A smaller recipe that doesn't share the dish's pans gets its own, scaled by the nudged batch. The dish's pans
  don't follow the nudge.
- The number of servings on a page is that of the nudged batch, to the nearest one.

### Pages and the terminal
- The shopping list says "plus extra" of an item that's also listed with no amount, as in "egg, for brushing". A line
  such as "salt, to taste" is there once, however often it's listed.
- An item's "(×2)" only counts the `{=...}` lines of rule 1, and comes last. So `1 cup dark rum` and two lines
  of `{=dark} rum` make "1 cup dark rum, plus extra (×2)". A smaller recipe's line counts once, however much of that
  recipe is made. `{=1} egg` is a different item from `3 eggs` or `{=2} eggs`.
- A line has its whole eggs, its beaten ones and then its note, as in "1 egg + 25 g beaten egg (takes 2 eggs), cold".
- A page with a beaten amount has a remark that says to beat first and then measure. It comes after the nudge's, and
  before the one on times. The terminal says how many sizes have beaten amounts.
- For a withheld size, the terminal has a line for each recipe's ingredient that's to blame, and
  the index names each where it first comes there, as in "salt and eggs" or "vanilla, salt and eggs".
  Names are the same if the shopping list takes them as one item. The nudge's remark joins names that way too.
  The index never repeats a name that reads the same, as "3 eggs" and "100 g eggs" do.
- The note on rounding names an ingredient once for each looser tolerance that it has.
- The command knows its own page by the last line, which has the page's name. If another file has a name
  that it needs, it changes nothing and exits with 3.
