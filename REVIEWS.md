# Reviews

## 2027-01-07, at b1cd9de
I read the code and the claims, and ran the built command on:
- pan labels, pasted and oddly worded amounts, and numbers in steps
- pinches, by volume and by weight, with the nudge, beaten egg and smaller recipes
- odd file names, HTML in a recipe, CRLF, links, files that are cut short, the recipes' folder as the site, and
  four runs at once
- 6,000 random edits of the example, none of which panicked, and 500 copies of its cake, which took 3 seconds

I found no bug in `can be pinched` or in writing the site.

### Bugs, worst first
Each recipe also has a title and `tolerance: 5%`. Each run exits with 0 and gives no warning.

**1. A loaf pan that's as deep as it's wide is taken for several pans.** This is how Pullman pans are labeled.

    pan: 9 x 5 in
    sizes: 9 x 4 x 4 in
    ingredients:
    4 cups flour
    steps:
    Put {flour} in {pan}.

- Right: it's refused, like `9 x 5 x 3 in`. README.md says that a label with a depth is refused, since it could be
  one pan or several. One 9 x 4 pan takes 3.2 cups.
- Seen: "Put 12¾ cups flour in nine 4 × 4-inch pans." `13 x 4 x 4 in` is 13 pans, and `20 x 10 x 10 cm` is 20. With
  the two pans swapped, the 9 x 5 page has 1¼ cups, where 5 are needed.

**2. An amount that goes on in words is only partly scaled, unless the word is "and" or "dozen".**

    serves: 12
    sizes: 3 servings
    ingredients:
    1 cup plus two tablespoons flour
    steps:
    Sift {flour}.

- Right: it's refused, like `1 and a half cups`, or it gives "¼ cup + 1½ tsp flour", as `plus 2 tablespoons` does.
  Rule 2 keeps every amount within the tolerance.
- Seen: "¼ cup plus two tablespoons flour" in the step and both lists, which is a third too much. `1 cup + one tbsp`
  and `1 cup minus a tablespoon` are also only partly scaled. `1 & a half cups flour` doubles to
  "2 & a half cups flours".

**3. A crust loses the dish's pan if the same pan is written another way.**

    # bars.recipe                           # crust.recipe
    pan: 9 x 13 in                          pan: 13 x 9 in
    sizes: 8 in square                      ingredients:
    ingredients:                            2 cups crumbs
    4 cups cream                            steps:
    1 batch crust                           Press {crumbs} into {pan}.
    steps:
    Pour {cream} over {crust} in {pan}.

- Right: both steps say "one 8-inch square pan". NOTES.md says that a smaller recipe that fills just the dish's pans
  gets them in every size, and it does if the crust says `9 x 13 in`.
- Seen: the crust goes "into one 9½ × 6½-inch pan", and the cream goes over it "in one 8-inch square pan". A dish
  in `9 in square` with a crust in `9 x 9 in` also gets two different pans.

**4. A count in a step is published unscaled if the ingredient has a remark in parentheses.**

    serves: 12
    sizes: 24 servings
    ingredients:
    3 eggs (cold)
    steps:
    Beat {eggs (cold)}.
    Brush with 1 egg.

- Right: "1 egg" is refused, by rule 11, as it is when the list says `3 eggs, cold`.
- Seen: both lists have "6 eggs (cold)", and the steps use 6 and then 1 more.

**5. A pasted 1½ with a zero-width space in it is read as 11/2.** It's rare, but it can't be seen in the file.
- Input: `serves: 12`, the step `Sift {flour}.`, and the ingredient `1<U+200B>1<U+2044>2 cups flour`, where each
  `<…>` is that one character. The invisible space is what keeps the whole number apart from the fraction.
- Right: "1½ cups flour", or it's refused. NOTES.md says that such spaces are dropped, but also that a pasted
  fraction is read as the plain one.
- Seen: "5½ cups flour" for 12 servings. U+2060 in place of U+200B is also read as 11/2.

### For the owner to decide
These follow README.md or NOTES.md, or could fairly be wanted, but they could hurt a cook. I saw each one.

- **Should a pinch be a unit that you can write?** Pages now print it as one. But "Top with 1 pinch salt" in a step
  is the same at four times the batch, and is on neither list. A cake with `1 pinch salt` and a glaze with a pinched
  `1/16 tsp salt` have "1 pinch salt" twice on the shopping list.
- **May allowing a pinch change a published size?** With 4 eggs and ¼ tsp of salt for 16, the page for 21 servings
  goes from 6 eggs and "Serves 23" to 5 eggs and "Serves 20".
- **Does rule 15 hold when something else is whole too?** With 3 eggs and 1 banana for 12, and no "beaten" setting,
  15 servings is withheld for "the eggs and bananas". A nudge of 7% would have suited the eggs, though not the banana.
- **Should separated eggs be beaten?** With `beaten egg` set, half of `3 eggs, separated` gives "Separate 75 g beaten
  egg", unless you remember `beaten egg: no`.
- **Should a size in servings get more pans when they don't come out even?** 12 two-inch tins that serve 10 are
  still "12 pans (2-inch round)" for 8 and for 12 servings, so the batter doesn't keep its depth. A 9-inch cake for 12
  becomes "one 26-inch round pan" for 100.
- **Should tins follow the nudge?** 12 tins, 12 servings and 3 eggs give "Serves 16 · Fills 15 pans" for 15 servings.
- **Should more numbers in steps be refused?** These are copied into every size: "1 egg" when only the glaze lists
  eggs, "2 cloves" with `4 cloves garlic`, "1 stick" with `2 sticks butter`, "2 (large) eggs" and "12 C water".
- **Should a mark pass over what has no amount?** With `1 cup peanut butter` and `butter, for the pan`, "Grease with
  {butter}" doubles to "Grease with 2 cups peanut butter", if no other step uses that.
- **Should cut and whole fruit make one total?** If only one recipe may cut its lemons, the shopping list says
  "3 + 1 lemons".
- **Should an edited page be kept?** Changes above its last line are saved over without a word. But if a line is
  added after that one, the page stays in the site when its size is dropped, also without a word.
