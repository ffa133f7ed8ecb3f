# Reviews

## 2027-01-07, at b1cd9de
I read the code and the claims, and ran the built command on:
- pan labels, pasted and oddly worded amounts, and numbers in steps
- pinches, by volume and by weight, with the nudge, beaten egg and smaller recipes
- odd file names, HTML in a recipe, CRLF, links, files that are cut short, the recipes' folder as the site, and
  four runs at once
- 6,000 random edits of the example, none of which panicked, and 500 copies of its cake, which took 3 seconds

I found no bug in `can be pinched` or in writing the site.

### Bugs, worst first
Each recipe also has a title and `tolerance: 5%`. Each run exits with 0 and gives no warning.

**1. A loaf pan that's as deep as it's wide is taken for several pans.** This is how Pullman pans are labeled.

    pan: 9 x 5 in
    sizes: 9 x 4 x 4 in
    ingredients:
    4 cups flour
    steps:
    Put {flour} in {pan}.

- Right: it's refused, like `9 x 5 x 3 in`. README.md says that a label with a depth is refused, since it could be
  one pan or several. One 9 x 4 pan takes 3.2 cups.
- Seen: "Put 12¾ cups flour in nine 4 × 4-inch pans." `13 x 4 x 4 in` is 13 pans, and `20 x 10 x 10 cm` is 20. With
  the two pans swapped, the 9 x 5 page has 1¼ cups, where 5 are needed.

**2. An amount that goes on in words is only partly scaled, unless the word is "and" or "dozen".**

    serves: 12
    sizes: 3 servings
    ingredients:
    1 cup plus two tablespoons flour
    steps:
    Sift {flour}.

- Right: it's refused, like `1 and a half cups`, or it gives "¼ cup + 1½ tsp flour", as `plus 2 tablespoons` does.
  Rule 2 keeps every amount within the tolerance.
- Seen: "¼ cup plus two tablespoons flour" in the step and both lists, which is a third too much. `1 cup + one tbsp`
  and `1 cup minus a tablespoon` are also only partly scaled. `1 & a half cups flour` doubles to
  "2 & a half cups flours".

**3. A crust loses the dish's pan if the same pan is written another way.**

    # bars.recipe                           # crust.recipe
    pan: 9 x 13 in                          pan: 13 x 9 in
    sizes: 8 in square                      ingredients:
    ingredients:                            2 cups crumbs
    4 cups cream                            steps:
    1 batch crust                           Press {crumbs} into {pan}.
    steps:
    Pour {cream} over {crust} in {pan}.

- Right: both steps say "one 8-inch square pan". NOTES.md says that a smaller recipe that fills just the dish's pans
  gets them in every size, and it does if the crust says `9 x 13 in`.
- Seen: the crust goes "into one 9½ × 6½-inch pan", and the cream goes over it "in one 8-inch square pan". A dish
  in `9 in square` with a crust in `9 x 9 in` also gets two different pans.

**4. A count in a step is published unscaled if the ingredient has a remark in parentheses.**

    serves: 12
    sizes: 24 servings
    ingredients:
    3 eggs (cold)
    steps:
    Beat {eggs (cold)}.
    Brush with 1 egg.

- Right: "1 egg" is refused, by rule 11, as it is when the list says `3 eggs, cold`.
- Seen: both lists have "6 eggs (cold)", and the steps use 6 and then 1 more.

**5. A pasted 1½ with a zero-width space in it is read as 11/2.** It's rare, but it can't be seen in the file.
- Input: `serves: 12`, the step `Sift {flour}.`, and the ingredient `1<U+200B>1<U+2044>2 cups flour`, where each
  `<…>` is that one character. The invisible space is what keeps the whole number apart from the fraction.
- Right: "1½ cups flour", or it's refused. NOTES.md says that such spaces are dropped, but also that a pasted
  fraction is read as the plain one.
- Seen: "5½ cups flour" for 12 servings. U+2060 in place of U+200B is also read as 11/2.

### For the owner to decide
These follow README.md or NOTES.md, or could fairly be wanted, but they could hurt a cook. I saw each one.

- **Should a pinch be a unit that you can write?** Pages now print it as one. But "Top with 1 pinch salt" in a step
  is the same at four times the batch, and is on neither list. A cake with `1 pinch salt` and a glaze with a pinched
  `1/16 tsp salt` have "1 pinch salt" twice on the shopping list.
- **May allowing a pinch change a published size?** With 4 eggs and ¼ tsp of salt for 16, the page for 21 servings
  goes from 6 eggs and "Serves 23" to 5 eggs and "Serves 20".
- **Does rule 15 hold when something else is whole too?** With 3 eggs and 1 banana for 12, and no "beaten" setting,
  15 servings is withheld for "the eggs and bananas". A nudge of 7% would have suited the eggs, though not the banana.
- **Should separated eggs be beaten?** With `beaten egg` set, half of `3 eggs, separated` gives "Separate 75 g beaten
  egg", unless you remember `beaten egg: no`.
- **Should a size in servings get more pans when they don't come out even?** 12 two-inch tins that serve 10 are
  still "12 pans (2-inch round)" for 8 and for 12 servings, so the batter doesn't keep its depth. A 9-inch cake for 12
  becomes "one 26-inch round pan" for 100.
- **Should tins follow the nudge?** 12 tins, 12 servings and 3 eggs give "Serves 16 · Fills 15 pans" for 15 servings.
- **Should more numbers in steps be refused?** These are copied into every size: "1 egg" when only the glaze lists
  eggs, "2 cloves" with `4 cloves garlic`, "1 stick" with `2 sticks butter`, "2 (large) eggs" and "12 C water".
- **Should a mark pass over what has no amount?** With `1 cup peanut butter` and `butter, for the pan`, "Grease with
  {butter}" doubles to "Grease with 2 cups peanut butter", if no other step uses that.
- **Should cut and whole fruit make one total?** If only one recipe may cut its lemons, the shopping list says
  "3 + 1 lemons".
- **Should an edited page be kept?** Changes above its last line are saved over without a word. But if a line is
  added after that one, the page stays in the site when its size is dropped, also without a word.

## 2027-01-07, a second look, at d09ffa3
The code hasn't changed, so the bugs above are still open. I looked where that review didn't, and ran the built command
on shares in marks, `{=...}`, names and notes on the shopping list, temperatures, the choice of a nudge, and recipes
that are nested three deep. I read the pages as text, and not in a browser. These turned up nothing:
- 12,000 sizes with up to four counted things, against a model of my own. Each was withheld just if no batch within
  the nudge suited them all, and no link was broken.
- 1,000 pairs of pans, against their areas. Also every temperature up to 600, which converts to within 2½ degrees.
- 40 runs that were killed at random. No page was ever cut short, and the next run always put the site right.
- A renamed recipe, one pasted twice into its file, other encodings, a folder inside the recipes', and 500 sizes.

### Bugs, worst first
They're numbered on from the last review's. Each recipe also has a title and `tolerance: 5%`, and unless it says
otherwise, `serves: 8` and `sizes: 16 servings`. Each run exits with 0 and gives no warning.

**6. `{1/2 the apples}` is read as half of one apple.** `{half the apples}` is refused, so it's a natural next try.

    can be cut: apple
    ingredients:
    6 apples
    steps:
    Layer {1/2 the apples} in the dish.
    Top with {rest of the apples}.

- Right: 3 apples in each step, as `{1/2 of the apples}` gives, or it's refused. The words can't mean half of one.
- Seen: "Layer ½ apple in the dish" and "Top with 5½ apples", or 1 and 11 for 16 servings. With `4 eggs` and
  `beaten egg: 50 g, 3 tbsp`, `{1/2 the eggs}` is "25 g beaten egg", where 2 eggs are meant.

**7. An amount that's the same in every size is only bought once, however often it's listed.** This is how README.md
says to list a heaping spoon.

    # cake.recipe                           # glaze.recipe, with no serves or sizes
    ingredients:                            ingredients:
    2 cups flour                            1 cup sugar
    {=1 heaping tbsp} cocoa                 {=1 heaping tbsp} cocoa
    1 batch glaze                           steps:
    steps:                                  Mix {sugar} and cocoa.
    Mix {flour}, cocoa and {glaze}.

- Right: the shopping list has both spoons. By rule 1, the ingredient lists add up exactly to it.
- Seen: each ingredient list has "1 heaping tbsp cocoa", and the shopping list has it once. In one recipe,
  `{=1} egg, for sealing` and `{=1} egg, for brushing` also make just "1 egg".

**8. Common oven settings are converted to figures that no dial has.**
- Input: the ingredient `1 cup flour`, and the step `Bake {flour} at {175°C}.`
- Right: a multiple of 5. NOTES.md says that an oven's setting goes to the nearest 5 degrees, and 175°C is what the
  command itself gives for 350°F.
- Seen: "347°F (175°C)". Likewise 165°C is 329°F, 205°C is 401°F, and 360°F is 182°C. The rule's other half fails too:
  a syrup's `{120°C}` should go to the nearest degree, 248°F, but is "250°F".

**9. A size is nudged all the way back to the original batch, when a small nudge would do.**

    serves: 18
    sizes: 20 servings
    ingredients:
    24 ladyfingers
    35 raspberries
    steps:
    Layer {ladyfingers} and {raspberries}.

- Right: "Serves 20". The size needs 26.7 and 38.9, and NOTES.md says that the nudge goes to a batch that rounds one of
  them up or down. With `nudge: 9%` or `nudge: 11%` it does, and gives 26 and 38.
- Seen, with the default of 10%: the page for 20 servings says "Serves 18", and has the original 24 and 35. It says that
  the batch is 10% smaller "to suit whole ladyfingers and raspberries". With `serves: 22`, that page serves 22.

**10. A `{=` that isn't closed swallows the next mark.**

    ingredients:
    1 cup sugar
    steps:
    Beat in {rest of the sugar}.
    Roll each {=1 tbsp of dough in {1/4 cup sugar}.

- Right: it's refused, as any other mark with no closing brace is.
- Seen, for 16 servings: "Beat in 2 cups sugar", where 1½ are meant, and "Roll each 1 tbsp of dough in {1/4 cup sugar."
  The list has 2 cups, so the steps use more than it has, against rule 1.

**11. A number with a period after it or inside it can be published unscaled.**
- Input: the ingredient `1 cup mashed bananas, about 3.`, and the step `Add {bananas}.`
- Right: it's refused, as it is without the period, since the 3 is wrong in every other size.
- Seen: "2 cups mashed bananas, about 3." for 16 servings. `1.1/2 cups milk`, for 1½, is also copied into every size,
  both as a line of the list and in a step, where rule 11 forbids it.

### For the owner to decide
These follow README.md or NOTES.md, or could fairly be wanted, but they could hurt a cook. I saw each one.

- **Should the shopping list keep what follows a comma?** The cake's `8 oz chocolate, dark` and the glaze's
  `4 oz chocolate, white` make "12 oz chocolate". `2 cans of tomatoes, {=14 oz} each` and `1 can of tomatoes, {=28 oz}`
  make "3 cans of tomatoes". `warm, crusty bread, to serve` is just "warm".
- **Should a temperature's mark take a range, a minus or a change?** `105-{110°F}` reads "105-43°C (110°F)". `{-18°C}`
  is refused, and `-{18°C}` reads "-64°F (18°C)", where 0°F is right. "Lower by {25°F}" reads "by -4°C (25°F)", where
  14 is right.
- **Should a line of the list be refused if its amount is in words, or comes last?** `Two eggs`, `a cup of milk`,
  `Juice of half a lemon` and `eggs x3` are the same in every size. README.md only warns of that for steps.
- **Should the original size warn about a smaller recipe's time?** With `1/4 batch sponge`, a 10-inch sponge is baked
  "in one 5-inch round pan for 60 minutes", and that page has no remark on times.
- **Should a crust follow a smaller recipe's pan?** A cake in `2 x 9 in round` uses a cheesecake in `9 in round`, which
  uses half of a crust for `2 x 9 in round`. For two 8-inch layers, the crust goes into "two 5½-inch round pans", and
  the cheesecake goes over it in "one 8-inch round pan".
- **Should shares be ones that a cook can judge?** A cake uses 1 batch of cream, and 1⅓ of a filling that uses ⅓ batch.
  The cake's `{1/4 of the cream}` then reads "9/52 of the cream".
- **Is "pepper" extra to "peppers"?** `4 peppers` and `pepper, to taste` make one item, "4 peppers, plus extra".
- **Should a name that starts like a unit be queried?** Doubled, `1 pound cake, cubed` is "910 g cake, cubed", and
  `3 L eggs` is "6000 ml eggs".
- **Should a file that's nearly named right get a warning?** Kitchen.txt, b.RECIPE and c.recipe.txt are passed over
  without a word, so a recipe with its own tolerance is published without the kitchen's settings.
