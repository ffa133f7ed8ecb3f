# recipe-pages

Writes each recipe as a web page in every batch size and measuring system that you ask for. It scales
by servings or by pan area, nudges the batch to suit whole eggs, rounds to measures that kitchens own,
fills the amounts into your steps, and adds a shopping list that takes in the frosting too.

    stet build
    tmp/main example tmp/site    # the folder of recipes, then the folder for the pages

Then open tmp/site/index.html. The example's 10-inch cake has beaten egg, and one size is withheld on purpose:

    recipe-pages: chocolate-cake.recipe: withheld 2 servings: vanilla extract (fudge-frosting.recipe:10): a step needs about 0.17 tsp, and no measure in cups is within 20% of that

It exits with 0 if it wrote every size, 1 if it withheld some and wrote the rest, 2 if it couldn't read
the recipes or they have a mistake (it then writes nothing), and 3 if it couldn't write the site. Each run
removes its own pages that are out of date, so give each folder of recipes its own site folder.

## Writing a recipe
Save it as NAME.recipe, with one ingredient or step on each line. A line that starts with # is a comment.

    title: Scones
    serves: 8
    pan: 8 in square
    sizes: 16 servings, 9 x 13 in
    tolerance: 5%
    cup of flour: 125 g

    ingredients:
    2 cups + 2 tbsp flour
    2 eggs, beaten
    1/2 cup cream
    salt, to taste

    steps:
    Heat the oven to {400°F}, and dust {pan} with {2 tbsp flour}.
    Mix {rest of the flour}, {eggs}, {cream} and salt.
    Cut into {servings} pieces, and bake for 15 minutes.

| In a step | Stands for |
|-|-|
| `{flour}` | all of it. The last words of a name will do, if only one ingredient with an amount ends that way |
| `{2 tbsp flour}`, `{1 egg}`, `{1/2 apple}`, `{2 of the apples}` | that much of it |
| `{1/3 of the flour}`, `{1/2 the apples}`, `{half of the flour}`, `{half the glaze}` | a share of all that's listed, if the fraction is below 1 |
| `{rest of the flour}` | whatever the other steps leave |
| `{pan}`, `{servings}` | this size's pans or servings. A smaller recipe has its own, scaled, unless it shares the dish's pans |
| `{350°F}`, `{180°C}` | a temperature, which is converted to the reader's degrees |
| `{=2 tbsp}` | an amount that's the same in every size, such as the dough for one cookie |

The steps have to use each ingredient exactly. A number outside braces is refused if a unit, a counted
ingredient or its mark comes next, or after one or two words, since it wouldn't be scaled: "2 tbsp",
"2 more tbsp", "1 large beaten egg". Punctuation ends the search, a batch isn't a unit here, and a time, a
temperature or a length is left alone, as in "5 minutes until eggs are pale". Mark a harmless number, as in
`{=12} muffin cups`. All else is copied as you wrote it. That includes numbers that are further away, as in
"2 of the beaten eggs", and numbers in words, so those stay the same in every size. In a step or an ingredient's
line, each `{` has to be closed before the next one.

- **Units** are tsp, tbsp, fl oz, cup, pint or pt, quart or qt, gallon, ml, cl, dl, l, g, kg, oz and lb.
  A number with no unit counts things. If a plural comes out wrong, give both forms: `2 goose | geese`.
  A line can't start with a size, a temperature or a time, so write `1 {=9-inch} pie crust`. Nor can its
  amount go on with "and" or "dozen", so write `1 1/2 cups` or `12 eggs`.
- **A heaping spoon** can't be scaled, since nobody can say how much a heap is. These words are refused
  between a number and a unit, in an ingredient's line or in a step: heaping, heaped, scant, level,
  rounded, generous and packed, in any case, alone or after firmly, lightly, loosely or tightly. No others
  are recognized, so in the list `1 big tbsp cocoa` counts things. Write `1 tbsp cocoa, heaping` or
  `1 cup packed brown sugar`, or `{=1 heaping tbsp}` if it's the same in every size.
- **The shopping list** leaves off what follows a comma, so `salt, to taste` is "salt", however often it's listed.
  But a line with no amount to scale, and with `{=...}` before any comma, is bought each time. If the cake and its
  glaze both list `{=1 heaping tbsp} cocoa`, that's "1 heaping tbsp cocoa (×2)". A smaller recipe's line counts
  once, however much of that recipe is made.
- **Pans** look like `9 in round`, `20 cm square`, `9 x 13 in` and, for two layers, `2 x 9 in round`.
  Several pans of any shape can be written as `12 pans of 2 in round` or `6 pans of 5 x 3 in`.
  Leave out the depth. Without "pans of", a first number only counts pans if it's less than all of the others,
  as in `2 x 9 x 5 in`. So `9 x 2 in round`, `8 x 8 in square`, `9 x 13 x 2 in` and `9 x 4 x 4 in` are refused, as
  they could be one pan or several. A depth that's written first is still taken for a count, so `3 x 9 x 5 in` is
  three pans.
- **A smaller recipe** has its own file. The ingredient `1 batch fudge frosting` uses
  fudge-frosting.recipe, which is scaled with the cake and shown on its pages. It has pages of its own
  only if it gives `serves` or `pan`. If its batches fill just the dish's pans, as a crust does, it shares them
  in every size. For that, the order of the sides doesn't matter, and `9 x 9 in` is `9 in square`. Pans that only
  have the same area, or are in different units, are different.

These settings go at the top of a recipe, or in the folder's kitchen.txt for all of them:

| Setting | Meaning |
|-|-|
| `tolerance: 5%` | how far an amount may be rounded. It has no default |
| `tolerance for salt: 25%` | the same for one ingredient. The smallest spoon is ⅛ tsp, so small amounts often need this or a pinch |
| `nudge: 10%` | how far the whole batch may move to suit whole eggs. This is the default |
| `systems: cups, metric, ounces` | which pages to write. This is the default |
| `cup of flour: 125 g` | your cup weight. Without one, a volume stays a volume and a weight stays a weight |
| `can be cut: lemon, onion` | things that may be used in quarters |
| `can be pinched: salt, nutmeg` | things that may have a pinch, where no other measure will do |
| `beaten egg: 50 g, 3 tbsp` | the weight and then the volume of one, so that it may be beaten and measured out |

## A pinch
A quarter of ¼ tsp of salt is too little for any spoon, so that size is withheld, unless you give
`can be pinched: salt`. The setting needs the whole name. A smaller recipe goes by its own setting and the
kitchen's, and not the cake's.

A pinch is half of ⅛ tsp in every system. A step's portion only gets one if none of that system's other measures
is within its tolerance, and it never gets two. It goes wherever spoons could, so a listed weight needs your cup
weight. The setting does nothing for a counted ingredient, even a beaten one.

| Where | It reads |
|-|-|
| a step or a list | 1 pinch salt, or ¼ tsp + 1 pinch salt |
| a list, if two steps have a pinch each | ⅛ tsp salt |
| the end of the note on rounding | A pinch is half of ⅛ tsp. |

A pinch isn't one of the units that you can write. In the list, `1 pinch salt` counts whole pinches, so write
`1/16 tsp salt` to have it measured.

## Beaten egg
Half of a three-egg cake is withheld, unless you give `beaten egg: 50 g, 3 tbsp`. Any counted ingredient can
have that setting, by its whole name, as in `beaten large egg` or `beaten egg yolk: 18 g, 1 tbsp`. A recipe
with `beaten egg: no` keeps its eggs whole, despite kitchen.txt. A smaller recipe goes by its own setting or
the kitchen's, and not the cake's. An ingredient that could be both beaten and cut is refused.

Whole eggs come first, so a size that's published without the setting keeps its batch and its amounts. Any
other gets a second try, which is nudged only for whole things that can't be beaten. A step still gets whole
eggs if a whole number is within their tolerance. Otherwise all of its portion is beaten, and is measured as a
weight would be, by the cup weight that the setting implies.

| Where | It reads |
|-|-|
| a step | 75 g beaten egg |
| a list | 1 egg + 25 g beaten egg (takes 2 eggs), cold |
| the top of the page | This size doesn't come out in whole eggs. Where an amount is beaten, beat first and then measure. |
| the terminal | Beaten amounts are used in 1 size. |

A line takes the fewest eggs that supply what it shows. The shopping list rounds up just once, since the cake's
leftover egg can go in the glaze.

If the second try fails too, the size is withheld with that try's reasons. But eggs are never blamed if a nudge
would have suited them. You're then told what was in the way of that nudged batch.

## What's proved, and what's tested
Most proofs begin once your words have been read as amounts, marks and settings, so they can't catch a pan or an
amount that's misread. They end at a page's lines, just before the numbers are written out. They take the batch that
fills a size as given. An amount of over a billion of the smallest measure counts as one that can't be measured.

Proved:
- **Your portions add up.** An ingredient's portions add up exactly to the amount that you listed. Each is what
  its mark asks for, and the steps use it once.
- **A page adds up.** Its steps add up exactly to its ingredient lists, and those to its shopping list. An item
  there has one total for each way that it's measured, as in "32 g + 1 tbsp". Shares such as "⅓ of the frosting"
  aren't covered, and nor are lines with no amount to scale.
- **A size has one batch** in all of its systems, and that's never nudged past your limit.
- **Amounts are within tolerance.** Each amount in a step is within its ingredient's tolerance of your portion
  times the nudged batch. If it's converted, that's by your cup weight or your size of one egg. Nothing is rounded
  away to nothing.
- **Amounts can be measured.** Each is in a unit that its system has, or in grams if you listed a weight or it's
  beaten. A counted thing that can't be cut is whole, or else it's measured and called beaten. src/needs.stet says
  this exactly.
- **Whole eggs come first.** A step's portion is only beaten if you allowed it, no whole number is within its
  tolerance, and none of the batches that were tried with whole eggs could be measured.
- **A line takes just enough eggs.** A list's line says how many it takes if it has a beaten amount, and only then.
  That many are enough for the rounded portions that the line stands for, and one fewer isn't.
- **A pinch comes last.** A step's portion only has one if you allowed it, it isn't counted, and no other measure
  that the system uses for it is within its tolerance. No amount has two.
- **A size isn't withheld for nothing.** It's only withheld if each batch that was tried has an amount that one of
  your systems can't measure closely enough, even with a pinch where you allow one. If anything can be beaten,
  that's tried too.
- **A withheld size has its reasons.** They're all the ingredients that were in the way of one try's first batch,
  and no others. If anything can be beaten, that's the second try. But you get the first try's reasons if only
  the second blames a counted thing that can't be cut.
- **Times and temperatures aren't scaled.** Your own words in a step stay as they are, and a temperature reads the
  same in every size. A conversion is worked out to within 2½ of the reader's degrees, or half of one if your
  figure isn't a multiple of 5.
- **Your own words in a step have no brace left in them.** That an ingredient's name and note have none is only
  tested.
- **Without "pans of", a label only means several pans** if there are fewer of them than any side is long. That
  those are the numbers that you wrote, and that a label such as `9 x 4 x 4 in` is refused, is only tested.
- **A step's {pan} and {servings}** are the ones that were worked out for its own recipe.
- **Your files are safe.** A file in the site is only removed or saved over once it's been recognized as the
  command's own page. That goes by its last line, so a page that you've edited is still saved over.

Only tested:
- Reading recipes and settings, and matching each mark to its ingredient and its portion. That includes
  refusing heaping spoons, a pan's depth, amounts that go on in words, numbers outside a step's braces, and
  what could be both beaten and cut.
- Telling which names are the same, and so which settings an ingredient gets, and that the
  shopping list has each food once, with eggs that you list by weight apart from those that you count.
- That the shopping list counts each line such as `{=1} egg`, as in "1 egg (×2)".
- Working out the batch that fills a size, how many batches of a smaller recipe go into a cake, and the
  shares of it that a page shows.
- Working out the pans and the number of servings, for a dish and for its smaller recipes, and telling whether
  they share their pans.
- Choosing the batches to try. If some batch within the nudge suits the eggs and everything else that has to be
  whole, one such is tried.
- Choosing the easiest measures, and writing out amounts, temperatures and the HTML. Breaking an amount into cups
  and spoons, or pounds and ounces, is proved not to change it, but the size of each of those is only tested.
- That the lists call the same amounts beaten as the steps do, the remarks on a page, and the terminal's count of
  sizes with beaten amounts.
- That a page says what a pinch is if one of its portions has one, and only then.
- That a withheld size has no pages, that its reasons reach the terminal, and that the index names each
  ingredient that's to blame only once.
- Recognizing the command's own pages.
- The whole path. test/read_back.py writes 600 random cakes, with fruit that can be cut and smaller recipes
  that are nested or used twice. It reads their pages back, and checks the sums, the shares, the tolerances,
  the measures, the nudge, the times and the temperatures with its own arithmetic. For a withheld size, it
  checks that the right ingredients are blamed, and that rounding an egg the other way wouldn't have helped.
  It then lets eggs be beaten, checks that no published size has changed, and reads back the new ones, with
  the eggs that each line takes. It does all that again for 600 cakes in a kitchen that allows pinches.

Checked on every run: that a fraction is only reduced by a number that divides its top and its bottom. The
library that finds that number is only tested, so the command would stop sooner than go on with a wrong one.
