# recipe-pages

This command is for a cook who publishes recipes, and whose readers want them in other sizes. It writes each
recipe as a web page in every batch size and measuring system that you ask for. It scales by servings or by pan,
rounds to measures that kitchens own, fills the amounts into your steps, and adds a shopping list.

## A first recipe
This is example/pancakes/pancakes.recipe. The braces in its steps mark where the amounts go.

    title: Pancakes
    serves: 4
    sizes: 2 servings, 8 servings
    tolerance: 5%
    cup of flour: 125 g

    ingredients:
    2 cups flour
    2 eggs
    1 1/2 cups milk
    butter, for the pan

    steps:
    Whisk {flour}, {eggs} and {1 cup milk} until smooth.
    Stir in {rest of the milk}, and fry in butter for 2 minutes a side.

Build the command, and then give it the folder of recipes and a folder for the pages:

    stet build
    tmp/main example/pancakes tmp/site

It prints this:

    Wrote 10 pages for 1 recipe.

There's a page for each of the three sizes in cups, in metric and in ounces, and tmp/site/index.html leads to
them. The metric page for 8 servings lists 500 g flour, 4 eggs and 720 ml milk, and its steps read:

> 1. Whisk **500 g** flour, **4** eggs and **480 ml** milk until smooth.
> 2. Stir in **240 ml** milk, and fry in butter for 2 minutes a side.

Each run removes its own pages that are out of date, so give each folder of recipes its own site folder.

## Writing a recipe
Save it as NAME.recipe, with one ingredient or step on each line. A line that starts with # is a comment. At the
top, say what it makes with `serves` or `pan`, and list the other `sizes` that you want.

An ingredient's line has an amount, a name, and perhaps a note after a comma. The units are tsp, tbsp, fl oz, cup,
pint or pt, quart or qt, gallon, ml, cl, dl, l, g, kg, oz and lb, and you can add them, as in `2 cups + 2 tbsp flour`.
A number with no unit counts things. If a plural comes out wrong, give both forms, as in `2 goose | geese`. A line
with no amount, such as `salt, to taste`, is the same in every size.

The steps have to use up each ingredient exactly, by these marks. Your other words are copied as you wrote them,
so baking times never change.

| In a step | Stands for |
|-|-|
| `{flour}` | all of it. The last words of a name will do, if only one ingredient with an amount ends that way |
| `{2 tbsp flour}`, `{1 egg}`, `{1/2 apple}`, `{2 of the apples}` | that much of it |
| `{1/3 of the flour}`, `{1/2 the apples}`, `{half of the flour}`, `{half the glaze}` | a share of all that's listed, if the fraction is below 1 |
| `{rest of the flour}` | whatever the other steps leave |
| `{pan}`, `{servings}` | this size's pans or servings. A smaller recipe has its own, scaled, unless it shares the dish's pans |
| `{350°F}`, `{180°C}` | a temperature, which is converted to the reader's degrees |
| `{=2 tbsp}` | an amount that's the same in every size, such as the dough for one cookie |

### Pans
Write a pan as `9 in round`, `20 cm square` or `9 x 13 in`, and leave out its depth. Write several as
`2 x 9 in round` or `12 pans of 2 in round`. A recipe with `pan: 8 in square` can then have
`sizes: 9 x 13 in, 2 x 9 in round`, and is scaled by their area.

### Smaller recipes
A frosting has its own file. The ingredient `1 batch fudge frosting` uses fudge-frosting.recipe, which is scaled
with the cake and shown on its pages. It has pages of its own only if it gives `serves` or `pan`. If its batches
fill just the dish's pans, as a crust does, it shares them in every size.

The shopping list adds up the cake and its frosting, and leaves off what follows a comma. An amount that's the same
in every size is bought each time that it's listed, so two lines of `{=1} egg` make "1 egg (×2)".

### Settings
These settings go at the top of a recipe, or in the folder's kitchen.txt for all of them. One that names an
ingredient needs its whole name.

| Setting | Meaning |
|-|-|
| `tolerance: 5%` | how far an amount may be rounded. It has no default |
| `tolerance for salt: 25%` | the same for one ingredient. The smallest spoon is ⅛ tsp, so small amounts often need this or a pinch |
| `nudge: 10%` | how far the whole batch may move to suit whole eggs. This is the default |
| `systems: cups, metric, ounces` | which pages to write. This is the default |
| `cup of flour: 125 g` | your cup weight. Without one, a volume stays a volume and a weight stays a weight |
| `can be cut: lemon, onion` | things that may be used in quarters |
| `can be pinched: salt, nutmeg` | things that may have a pinch, where no other measure will do |
| `beaten egg: 50 g, 3 tbsp` | the weight and then the volume of one, so that it may be beaten and measured out |

## When a size is withheld
The command nudges a batch a little so that its eggs come out whole, and the page says so. If an amount still
can't be measured within your tolerance, that size gets no pages, and you're told which ingredient is why. The
larger example has pans, a frosting and a kitchen.txt, and asks for one size that's too small:

    tmp/main example/cake tmp/cake

It writes the other sizes, and says:

    recipe-pages: chocolate-cake.recipe: withheld 2 servings: vanilla extract (fudge-frosting.recipe:10): a step needs about 0.17 tsp, and no measure in cups is within 20% of that

You can loosen that ingredient's tolerance, or allow one of these:

- **A pinch** is half of ⅛ tsp. With `can be pinched: salt`, a step may say "1 pinch salt" or "¼ tsp + 1 pinch salt"
  where no other measure will do, and the page says what a pinch is.
- **Beaten egg** saves a size that whole eggs can't make. With `beaten egg: 50 g, 3 tbsp`, half of a three-egg cake
  lists "75 g beaten egg (takes 2 eggs)". Any counted ingredient can have that setting, as in
  `beaten egg yolk: 18 g, 1 tbsp`. A recipe with `beaten egg: no` keeps its eggs whole, despite kitchen.txt.

The command exits with 0 if it wrote every size, and with 1 if it withheld some and wrote the rest. It exits with 2,
and writes nothing, if it couldn't read the recipes or they have a mistake. It exits with 3 if it couldn't write
the site.

## What's refused
The command refuses what would be wrong in another size, and names the file and the line.

- **A number outside a step's braces** is refused if a unit, a counted ingredient or its mark comes next, or after
  one or two words, as in "2 tbsp" or "1 large beaten egg". Put it in braces with its ingredient, or mark a harmless
  one, as in `{=12} muffin cups`. Punctuation ends the search, a batch isn't a unit here, and a time, a temperature
  or a length is left alone. Numbers that are further away, as in "2 of the beaten eggs", and numbers in words
  stay the same in every size.
- **A heaping spoon** can't be scaled. The words heaping, heaped, scant, level, rounded, generous and packed are
  refused between a number and a unit, alone or after firmly, lightly, loosely or tightly. Write
  `1 tbsp cocoa, heaping` or `1 cup packed brown sugar`, or `{=1 heaping tbsp}` if it's the same in every size.
- **An ingredient's line** can't start with a size, a temperature or a time, so write `1 {=9-inch} pie crust`. Nor
  can its amount go on with "and" or "dozen", so write `1 1/2 cups` or `12 eggs`.
- **A label that could be one pan or several** is refused, as `9 x 2 in round`, `8 x 8 in square` and `9 x 4 x 4 in`
  are. Without "pans of", a first number only counts pans if it's less than all of the others.

## Known limits
Only the last of these is refused. The command publishes the others without a warning.

- An amount that goes on in other words, as in `1 cup plus two tablespoons flour` or `1 & a half cups flour`, is only
  partly scaled. Write it all in figures, as in `1 cup + 2 tbsp flour`.
- If the list has `3 eggs (cold)`, an unmarked "1 egg" in a step is copied into every size. List `3 eggs, cold`.
- A pasted 1½ that has a zero-width space after its whole number is read as 11/2. Type `1 1/2` yourself.
- A number with a period after it or inside it, as in `1 cup bananas, about 3.` or `1.1/2 cups milk`, is copied into
  every size. Leave out the period, and write `1 1/2 cups milk`.
- The nudge can go to its limit where less would do. With 24 ladyfingers and 35 raspberries for 18, the page for
  20 servings has the original batch. Try a slightly different limit, such as `nudge: 9%`.
- A minus or a range beside a temperature's mark isn't converted with it, so `-{18°C}` reads "-64°F (18°C)" and
  `105-{110°F}` reads "105-43°C (110°F)". Write `-18°C (0°F)` without braces, and `{105°F} to {110°F}`.
- A pinch isn't a unit that you can write, so "2 pinches" in a step is the same in every size, and is on neither
  list. List `1/8 tsp salt`, and write `{salt}` in the step.
- Separated eggs are beaten like any others, so half of `3 eggs, separated` can read "Separate 75 g beaten egg".
  Give that recipe `beaten egg: no`.
- A comma inside `{=...}` in a name, as in `{=1, big} egg`, is refused with "a { has no } after it". Put the comma
  after the name, as in `{=1} egg, big`.

## What's proved, and what's tested
Most proofs begin once your words have been read as amounts, marks and settings, so they can't catch a pan or an
amount that's misread. They end at a page's lines, just before the numbers are written out. They take the batch that
fills a size as given. An amount of over a billion of the smallest measure counts as one that can't be measured.

These rules are proved:
- **Your portions add up.** An ingredient's portions add up exactly to the amount that you listed. Each is what
  its mark asks for, and the steps use it once.
- **A page adds up.** Its steps add up exactly to its ingredient lists, and those to its shopping list. An item
  there has one total for each way that it's measured, as in "32 g + 1 tbsp". Shares such as "⅓ of the frosting"
  aren't covered, and nor are lines with no amount to scale.
- **A size has one batch** in all of its systems, and that's never nudged past your limit.
- **Amounts are within tolerance.** Each amount in a step is within its ingredient's tolerance of your portion
  times the nudged batch. If it's converted, that's by your cup weight or your size of one egg. Nothing is rounded
  away to nothing.
- **Amounts can be measured.** Each is in a unit that its system has, or in grams if you listed a weight or it's
  beaten. A counted thing that can't be cut is whole, or else it's measured and called beaten. src/needs.stet says
  this exactly.
- **Whole eggs come first.** A step's portion is only beaten if you allowed it, no whole number is within its
  tolerance, and none of the batches that were tried with whole eggs could be measured.
- **A line takes just enough eggs.** A list's line says how many it takes if it has a beaten amount, and only then.
  That many are enough for the rounded portions that the line stands for, and one fewer isn't.
- **A pinch comes last.** A step's portion only has one if you allowed it, it isn't counted, and no other measure
  that the system uses for it is within its tolerance. No amount has two.
- **A size isn't withheld for nothing.** It's only withheld if each batch that was tried has an amount that one of
  your systems can't measure closely enough, even with a pinch where you allow one. If anything can be beaten,
  that's tried too.
- **A withheld size has its reasons.** They're all the ingredients that were in the way of one try's first batch,
  and no others. If anything can be beaten, that's the second try. But you get the first try's reasons if only
  the second blames a counted thing that can't be cut.
- **Times and temperatures aren't scaled.** Your own words in a step stay as they are, and a temperature reads the
  same in every size. A conversion is worked out to within 2½ of the reader's degrees, or half of one if your
  figure isn't a multiple of 5.
- **Your own words in a step have no brace left in them.** That an ingredient's name and note have none is only
  tested.
- **Without "pans of", a label only means several pans** if there are fewer of them than any side is long. That
  those are the numbers that you wrote, and that a label such as `9 x 4 x 4 in` is refused, is only tested.
- **A step's {pan} and {servings}** are the ones that were worked out for its own recipe.
- **Your files are safe.** A file in the site is only removed or saved over once it's been recognized as the
  command's own page. That goes by its last line, so a page that you've edited is still saved over.

The rest is only tested:
- **Reading your files** is only tested. That covers recipes and settings, matching each mark to its ingredient and
  its portion, and everything that's refused.
- **Telling which names are the same** is only tested. It decides which settings an ingredient gets, and that the
  shopping list has each food once, with eggs that you list by weight apart from those that you count. So is
  counting the lines such as `{=1} egg`, as in "1 egg (×2)".
- **Working out the batches** is only tested. That covers the batch that fills a size, how many batches of a smaller
  recipe go into a cake, and the shares of it that a page shows. The tests also check that if some batch within the
  nudge suits the eggs and everything else that has to be whole, one such is tried.
- **Working out the pans and the servings** is only tested, for a dish and for its smaller recipes, and so is telling
  whether they share their pans.
- **Choosing the easiest measures and writing them out** is only tested, as are writing temperatures and the HTML.
  Breaking an amount into cups and spoons, or pounds and ounces, is proved not to change it, but the size of each of
  those is only tested.
- **A page's remarks** are only tested. The tests check that the lists call the same amounts beaten as the steps do,
  and that a page says what a pinch is if one of its portions has one, and only then.
- **What you're told** is only tested. The tests check that a withheld size has no pages, that its reasons reach the
  terminal, that the index names each ingredient that's to blame only once, and the count of sizes with beaten amounts.
- **Recognizing the command's own pages** is only tested.

The whole path is tested by test/read_back.py, which writes 600 random cakes, with fruit that can be cut and smaller
recipes that are nested or used twice. It reads their pages back, and checks the sums, the shares, the tolerances,
the measures, the nudge, the times and the temperatures with its own arithmetic. For a withheld size, it checks that
the right ingredients are blamed, and that rounding an egg the other way wouldn't have helped. It then lets eggs be
beaten, checks that no published size has changed, and reads back the new ones, with the eggs that each line takes.
It does all that again for 600 cakes in a kitchen that allows pinches.

One rule is checked on every run, which is that a fraction is only reduced by a number that divides its top and its
bottom. The library that finds that number is only tested, so the command would stop sooner than go on with a
wrong one.
