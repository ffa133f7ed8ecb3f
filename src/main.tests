// These tests run the real main on a simulated machine.
import server/scenarios {
  CommandResult, check_concurrent, read_file, run_command, set_disk_fault, write_file,
}
import ./samples { recipe }

// Plays a scene on a machine whose folder `in` has these recipes, which are given by name, and a
// kitchen.txt unless `kitchen` is empty.
fn with_folder(named: [(Text, Text)], kitchen: Str = "", scene: fn()) {
  var files = named.map(((name, text)) => ("in/{name}.recipe", text))
  if not kitchen.is_empty() { files.push(("in/kitchen.txt", kitchen)) }

  var borrowed = List<(Str, [u8])>()
  for (path, text) in files { borrowed.push((path, text.bytes)) }
  scenarios.run(main, autostart: false, files: borrowed, scene)
}

// The command names the line and says what to write in its place, and writes nothing. If it has to
// quote her `words`, those come first.
fn expect_refused(text: Str, line: Int, advice: Str, words: Str = "") {
  with_folder([("a", text)], () => {
    result = run_command("in site")
    expect result.exit_code == 2 and result.stdout == ""
    expect result.stderr.starts_with("recipe-pages: a.recipe:{line}: {words}")
    expect result.stderr.contains(advice)
    expect read_file("site/index.html") is none
  })
}

fn has_text(path: Str, text: Str) -> Bool {
  read_file(path) is some(found) and found.contains(text)
}

fn index_has(sentence: Str) -> Bool { has_text("site/index.html", ">{sentence}<") }

// Whether a page has some words, once its tags are left out.
fn page_reads(name: Str, words: Str) -> Bool {
  html = read_file("site/{name}.html") else return false
  html.split('<')
    .map(piece => piece.cut('>').1 else "")
    .join("")
    .replace("&#39;", "'")
    .contains(words)
}

// A recipe for 12, whose other settings start on line 3.
fn for_twelve(settings: Str, ingredients: Str, steps: Str) -> Text {
  recipe("serves: 12; {settings}", ingredients, steps)
}

// ---- The site and its files ----

const cake = recipe("serves: 4; sizes: 2 servings, 8 servings", "2 eggs; 1 cup milk")
const two_systems = "tolerance: 5%\nsystems: cups, metric"

test "writes a page for each size and system" with scenarios {
  with_folder([("cake", cake)], two_systems, () => {
    expect run_command("in site") == CommandResult { stdout: "Wrote 7 pages for 1 recipe.\n" }
    expect has_text("site/cake.serves-2.cups.html", "<b>½ cup</b> milk")
    expect has_text("site/cake.serves-8.metric.html", "<b>480 ml</b> milk")
    expect has_text("site/index.html", "cake.serves-8.cups.html")
  })
}

test "a size that's now withheld loses its old pages, and the others are updated" with scenarios {
  with_folder([("cake", cake)], two_systems, () => {
    _ = run_command("in site")
    write_file("in/cake.recipe", cake.replace("2 eggs", "3 eggs"))
    result = run_command("in site")
    expect result.exit_code == 1 and result.stdout == "Wrote 5 pages for 1 recipe.\n"
    expect result.stderr.starts_with("recipe-pages: cake.recipe: withheld 2 servings: eggs ")
    expect read_file("site/cake.serves-2.cups.html") is none
    expect has_text("site/cake.serves-8.cups.html", "<b>6</b> eggs")
  })
}

test "a mistake changes nothing" with scenarios {
  with_folder([("cake", cake)], two_systems, () => {
    _ = run_command("in site")
    before = read_file("site/index.html")
    write_file("in/pie.recipe", recipe("serves: 1", "2 eggs", `Mix {1 egg}.`))
    stderr = "recipe-pages: pie.recipe:4: the steps use only ½ of the eggs\n"
    expect run_command("in site") == CommandResult { exit_code: 2, stderr }
    expect run_command("site site").exit_code == 2
    expect run_command("missing site").exit_code == 2
    expect read_file("site/index.html") == before
  })
}

test "her own files are kept, even a copy of a page" with scenarios {
  with_folder([("cake", cake)], two_systems, () => {
    _ = run_command("in site")
    page = read_file("site/index.html") else panic("it was written")
    write_file("site/copy.html", page)
    write_file("site/about.html", "Hello")
    expect run_command("in site").exit_code == 0
    expect read_file("site/copy.html") == page and read_file("site/about.html") == "Hello"
  })
}

test "her own index stops the run before anything is written" with scenarios {
  with_folder([("cake", cake)], two_systems, () => {
    write_file("site/index.html", "My blog")
    stderr = "recipe-pages: index.html is in the way, since this command didn't write it\n"
    expect run_command("in site") == CommandResult { exit_code: 3, stderr }
    expect read_file("site/index.html") == "My blog"
    expect read_file("site/cake.serves-4.cups.html") is none
  })
}

test "a full disk is reported, and the next run finishes the site" with scenarios {
  with_folder([("cake", cake)], two_systems, () => {
    set_disk_fault(:full)
    result = run_command("in site")
    expect result.exit_code == 3 and result.stderr.contains("the site is incomplete")
    set_disk_fault(:ok)
    expect run_command("in site") == CommandResult { stdout: "Wrote 7 pages for 1 recipe.\n" }
  })
}

test "two runs at once act as if one ran after the other" with scenarios {
  with_folder([("cake", cake)], two_systems, () => {
    write_file("other/pie.recipe", recipe("serves: 1; tolerance: 5%; systems: cups", "1 egg"))
    check_concurrent("in site", "other site")
  })
}

// ---- Amounts that are read, and those that are refused ----

// With these settings, a recipe for 12 has its first ingredient on line 6.
const half_and_double = "sizes: 6 servings, 24 servings; tolerance: 5%"

test "a qt and a pt are scaled as volumes, and harmless numbers stay" with scenarios {
  text = """
    title: Custard
    serves: 8
    sizes: 4 servings, 16 servings
    tolerance: 5%
    ingredients:
    1 qt milk
    1 pt cream
    4 eggs
    8 peanut butter cups
    steps:
    Beat \{eggs} for 5 minutes until eggs are pale.
    Whisk in \{milk} and \{cream}, in 2 generous batches.
    Pour over \{peanut butter cups}, and bake in 2 tins, cups facing up.
    If it splits, whisk in \{=1 more tbsp} of cold water.
    """
  with_folder([("a", text)], () => {
    expect run_command("in site") == CommandResult { stdout: "Wrote 10 pages for 1 recipe.\n" }
    expect has_text("site/a.serves-4.cups.html", "<b>2 cups</b> milk<")
    expect has_text("site/a.serves-16.cups.html", "<b>8 cups</b> milk<")
    expect has_text("site/a.serves-16.metric.html", "<b>960 ml</b> cream<")
  })
}

test "a heaping spoon is refused in her own words, and nothing is written" with scenarios {
  (listed, step, line, words) = each(
    ("2 cups flour; 1 heaping tbsp cocoa", `Mix {flour} and {cocoa}.`, 7, "1 heaping tbsp"),
    (
      "2 cups flour; 1 Firmly Packed cup brown sugar",
      `Mix {flour} and {brown sugar}.`,
      7,
      "1 Firmly Packed cup",
    ),
    ("2 cups flour", `Mix {flour} with 2 scant teaspoons water.`, 8, "2 scant teaspoons"),
  )
  text = for_twelve(half_and_double, listed, step)
  expect_refused(text, line, "1 tbsp cocoa, heaping", words: "\"{words}\" ")
}

test "those words may follow the unit, or be marked as the same in every size" with scenarios {
  text = for_twelve(
    half_and_double,
    "2 cups flour; 1 cup packed brown sugar; 2 tbsp cocoa, heaping; 12 peanut butter cups",
    `Mix {flour}, {brown sugar} and {cocoa}.; `
      + `Wrap {=1 heaping tbsp} of dough around each of {peanut butter cups}.`,
  )
  with_folder([("a", text)], () => {
    expect run_command("in site") == CommandResult { stdout: "Wrote 10 pages for 1 recipe.\n" }
    page = "site/a.serves-24.cups.html"
    expect has_text(page, "<b>2 cups</b> packed brown sugar")
    expect has_text(page, "<b>¼ cup</b> cocoa</span>, heaping")
    expect has_text(page, "<b>24</b> peanut butter cups")
    expect has_text(page, "Wrap 1 heaping tbsp of dough")
  })
}

test "a number that goes on in words is refused" with scenarios {
  (line, name, advice) = each(
    ("1 and a half cups sugar", "sugar", `"1 1/2 cups"`),
    ("1 and 1/2 cups sugar", "sugar", `"1 1/2 cups"`),
    ("1 dozen eggs", "eggs", `"12 eggs"`),
  )
  text = for_twelve(half_and_double, "2 cups flour; {line}", "Mix \{flour} and \{{name}}.")
  expect_refused(text, 7, advice)
}

test "a word or two after its number doesn't hide an amount in a step" with scenarios {
  (listed, name, step, number) = each(
    ("1/2 cup sugar", "sugar", "Sprinkle with 2 more tbsp sugar.", 2),
    ("2 eggs", "eggs", "Brush with 1 large beaten egg.", 1),
    ("4 cloves garlic", "garlic", "Rub with 2 cloves of garlic.", 2),
  )
  text =
    for_twelve(half_and_double, "2 cups flour; {listed}", "Mix \{flour} and \{{name}}.; {step}")
  expect_refused(text, 10, "write \{={number}}")
}

test "what only looks like a measure is scaled, and times and lengths stay" with scenarios {
  text = recipe(
    "serves: 4; sizes: 8 servings; tolerance: 5%",
    "2 T-bone steaks; 2 inches ginger; 1 cup V8 juice; 2 in-shell walnuts",
    `Rub {steaks} with {ginger} and {juice}.; `
      + `Chill 2 days until steaks are tender. Cut 1-inch-thick steaks, and add {walnuts}.`,
  )
  with_folder([("a", text)], () => {
    expect run_command("in site") == CommandResult { stdout: "Wrote 7 pages for 1 recipe.\n" }
    page = "a.serves-8.cups"
    expect page_reads(page, "Rub 4 T-bone steaks with 4 inches ginger and 2 cups V8 juice.")
    expect page_reads(
      page,
      "Chill 2 days until steaks are tender. Cut 1-inch-thick steaks, and add 4 in-shell walnuts.",
    )
  })
}

test "a line is refused for a size, and for a loose brace before all else" with scenarios {
  (listed, advice) =
    each(("2 cm ginger", "starts with a size"), (`1 heaping tbsp {=dark cocoa`, "has no }"))
  expect_refused(for_twelve("tolerance: 5%", listed, "Stir."), 5, advice)
}

test "a brace that isn't closed doesn't swallow the next mark" with scenarios {
  (listed, steps, line) = each(
    (
      "1 cup sugar",
      `Beat in {rest of the sugar}.; Roll each {=1 tbsp of dough in {1/4 cup sugar}.`,
      9,
    ),
    (`1 {=14 oz can {=drained} beans`, `Simmer {beans}.`, 6),
  )
  text = for_twelve("sizes: 24 servings; tolerance: 5%", listed, steps)
  expect_refused(text, line, "isn't closed")
}

test "half the apples is half of all of them" with scenarios {
  text = """
    title: Apple Cake
    serves: 8
    sizes: 16 servings
    can be cut: apple, lemon
    ingredients:
    2 cups flour
    4 eggs
    6 apples
    2 lemons
    1 batch glaze
    steps:
    Mix \{half the flour}, \{1/2 the eggs} and \{1/2 lemon}.
    Layer \{1/3 the apples} and \{1/2 the glaze}.
    Top with \{rest of the flour}, \{rest of the eggs}, \{rest of the apples}, \{rest of the lemons} and \{rest of the glaze}.
    """
  with_folder([("a", text), ("glaze", recipe("", "1 cup sugar"))], "tolerance: 5%", () => {
    expect run_command("in site") == CommandResult { stdout: "Wrote 7 pages for 1 recipe.\n" }
    page = "a.serves-8.cups"
    expect page_reads(page, "Mix 1 cup flour, 2 eggs and ½ lemon.")
    expect page_reads(page, "Layer 2 apples and ½ of the glaze.")
    expect page_reads(page, "Top with 1 cup flour, 2 eggs, 4 apples, 1½ lemons and ½ of the glaze.")
  })
}

test "1/2 the apples isn't half of one apple" with scenarios {
  text = for_twelve(
    "tolerance: 5%; can be cut: apple",
    "6 apples",
    `Layer {1/2 the apples}.; Top with {rest of the apples}.`,
  )
  with_folder([("a", text)], () => {
    _ = run_command("in site")
    expect page_reads("a.serves-12.cups", "Layer 3 apples.\nTop with 3 apples.")
  })
}

// ---- Pans ----

// A crust, with its pan on line 2 and its sizes on line 3.
fn crust(pan: Str, sizes: Str, listed: Str = "2 cups flour") -> Text {
  recipe("pan: {pan}; sizes: {sizes}; tolerance: 5%", listed, "Press \{{listed}} into \{pan}.")
}

test "several pans have one page however they're written, under its usual name" with scenarios {
  sizes = "24 pans of 2 in round, 3 pans of 4 in round, 3 x 4 in round, 6 pans of 4 in square"
  with_folder([("a", crust("12 pans of 2 in round", sizes))], () => {
    expect run_command("in site") == CommandResult { stdout: "Wrote 13 pages for 1 recipe.\n" }
    expect has_text("site/a.12x2in-round.cups.html", "<b>2 cups</b> flour")
    expect has_text("site/a.24x2in-round.cups.html", "<b>4 cups</b> flour")
    expect has_text("site/a.3x4in-round.cups.html", "<b>2 cups</b> flour")
    expect has_text("site/a.6x4in-square.cups.html", "into six 4-inch square pans.")
  })
}

test "a first number that's less than both sides still counts pans" with scenarios {
  sizes = "9 x 4 in, 2 x 9 x 5 in, 2 x 8 x 8 in, 3 pans of 5 x 3 in"
  with_folder([("a", crust("9 x 5 in", sizes, "4 cups flour"))], () => {
    expect run_command("in site") == CommandResult { stdout: "Wrote 16 pages for 1 recipe.\n" }
    expect page_reads("a.2x9x5in.cups", "Press 8 cups flour into two 9 × 5-inch pans.")
    expect page_reads("a.3x5x3in.cups", "Press 4 cups flour into three 5 × 3-inch pans.")
  })
}

test "a round pan's width isn't taken for a number of tins" with scenarios {
  (text, line) = each(
    (crust("9 x 2 in round", "9 x 13 in"), 2),
    (crust("9 in round", "3 x 6 in round, 4 x 4 in round"), 3),
  )
  expect_refused(text, line, `Leave out a pan's depth`)
}

test "a Pullman pan isn't taken for several pans" with scenarios {
  (text, line) = each(
    (crust("9 x 5 in", "9 x 4 x 4 in"), 3),
    (crust("9 x 5 in", "4 x 9 x 4 in"), 3),
    (crust("9 x 5 in", "3 x 5 x 3 in"), 3),
    (crust("10 x 20 x 10 cm", "9 x 5 in"), 2),
  )
  expect_refused(text, line, each("Leave out a pan's depth", "pans of"))
}

test "a dozen tins don't read like one deep pan, on any page or in the terminal" with scenarios {
  text = crust("12 pans of 2 in round", "12 pans of 5 x 3 in, 10 pans of 2 in round", "2 eggs")
  with_folder([("a", text)], () => {
    result = run_command("in site")
    expect result.stderr.contains("withheld 10 pans (2-inch round): eggs")
    expect index_has("12 pans (2-inch round)") and index_has("12 pans (5 × 3-inch)")
    expect has_text("site/index.html", "Not for 10 pans (2-inch round): ")

    page = "site/a.12x5x3in.metric.html"
    expect has_text(page, "<title>Sample: 12 pans (13 × 8 cm), Metric</title>")
    expect has_text(page, "Fills 12 pans (13 × 8 cm)")
    expect has_text(page, "into 12 pans (13 × 8 cm).")
    expect has_text(page, "the original recipe, for 12 pans (5 cm round).")
  })
}

test "a smaller recipe's steps have its own pans and servings" with scenarios {
  iced = for_twelve(
    "pan: 9 in round; sizes: 24 servings; tolerance: 5%",
    "2 cups flour; 1 batch truffles",
    `Bake {flour} in {pan}, top with {truffles}, and cut into {servings} slices.`,
  )
  truffles = recipe(
    "serves: 8; pan: 8 in square; tolerance: 5%",
    "1 cup ganache",
    `Chill {ganache} in {pan}, and roll into {servings} balls.`,
  )
  with_folder([("cake", iced), ("truffles", truffles)], () => {
    expect run_command("in site") == CommandResult { stdout: "Wrote 10 pages for 2 recipes.\n" }
    page = "site/cake.serves-24.cups.html"
    expect has_text(
      page,
      `<li>Chill <span class="amount"><b>2 cups</b> ganache</span> in two 8-inch square pans, and roll into 16 balls.</li>`,
    )
    expect has_text(page, "in two 9-inch round pans, top with")
    expect has_text(page, "cut into 24 slices.")
    expect has_text(page, "Serves 24 · Fills two 9-inch round pans")
  })
}

test "a crust has the dish's pan, though it writes that another way" with scenarios {
  bars = recipe("pan: 9 x 13 in; sizes: 8 in square", "4 cups cream; 1 batch crust")
  tart = recipe("pan: 9 in square; sizes: 10 in round", "2 cups jam; 1 batch base")
  named: List<(Text, Text)> = [
    ("bars", bars + ` Pour into {pan}.`),
    ("crust", recipe("pan: 13 x 9 in", "2 cups crumbs") + ` Press into {pan}.`),
    ("tart", tart + ` Pour into {pan}.`),
    ("base", recipe("pan: 9 x 9 in", "2 cups oats") + ` Press into {pan}.`),
  ]
  with_folder(named, "tolerance: 5%", () => {
    expect run_command("in site") == CommandResult { stdout: "Wrote 19 pages for 4 recipes.\n" }
    for verb in ["Press", "Pour"] {
      expect page_reads("bars.8in-square.cups", "{verb} into one 8-inch square pan.")
      expect page_reads("tart.10in-round.cups", "{verb} into one 10-inch round pan.")
    }

    // Their own pages keep her wording.
    expect page_reads("crust.13x9in.cups", "Press into one 13 × 9-inch pan.")
    expect page_reads("base.9x9in.cups", "Press into one 9 × 9-inch pan.")
  })
}

// ---- Smaller recipes and the shopping list ----

test "a glaze that's needed twice is shared out, and bought once" with scenarios {
  named: List<(Text, Text)> = [
    (
      "cake",
      recipe(
        "serves: 8; sizes: 16 servings",
        "3 eggs; egg, for brushing; 1 batch filling; 1 batch glaze",
        `Beat {eggs}, spread with {filling}, and top with {glaze}.`,
      ),
    ),
    ("filling", recipe("", "100 g eggs; 1/2 batch glaze", `Whisk {eggs} with {glaze}.`)),
    ("glaze", recipe("", "100 g sugar")),
  ]
  with_folder(named, "tolerance: 5%\nsystems: metric", () => {
    expect run_command("in site") == CommandResult { stdout: "Wrote 3 pages for 1 recipe.\n" }
    page = "cake.serves-16.metric"
    expect page_reads(page, "Whisk 200 g eggs with ⅓ of the glaze.")
    expect page_reads(page, "and top with ⅔ of the glaze.")
    expect page_reads(page, "Shopping list\n\n300 g sugar\n200 g eggs\n6 eggs, plus extra\n\n")
  })
}

test "a smaller recipe can't be given a tolerance, or be part of itself" with scenarios {
  (settings, glaze, mistake) = each(
    (
      "serves: 8; tolerance for glaze: 1%",
      "100 g sugar",
      "cake.recipe:5: the glaze is rounded by its own recipe, so give its tolerance there",
    ),
    (
      "serves: 8",
      "100 g sugar; 1/2 batch glaze",
      "glaze.recipe:5: glaze.recipe would be part of itself",
    ),
  )
  text = recipe(settings, "1 batch glaze")
  with_folder([("cake", text), ("glaze", recipe("", glaze))], "tolerance: 5%", () => {
    stderr = "recipe-pages: {mistake}\n"
    expect run_command("in site") == CommandResult { exit_code: 2, stderr }
  })
}

test "what's the same in every size is bought as often as it's listed" with scenarios {
  buns = recipe(
    "serves: 8; sizes: 16 servings",
    `2 cups flour; {=1 heaping tbsp} cocoa; {=1} egg, for sealing; {=1} egg, for brushing; salt, to taste; 2 batches glaze`,
  )
  glaze =
    recipe("", `1 cup sugar; {=1 heaping tbsp} cocoa; {=1} egg; {=1} vanilla pod; salt, to taste`)
  with_folder([("a", buns), ("glaze", glaze)], "tolerance: 5%", () => {
    expect run_command("in site") == CommandResult { stdout: "Wrote 7 pages for 1 recipe.\n" }
    for (page, cups) in [("a.serves-8.cups", 2), ("a.serves-16.cups", 4)] {
      expect page_reads(
        page,
        "Shopping list\n\n{cups} cups sugar\n1 heaping tbsp cocoa (×2)\n1 egg (×3)\n1 vanilla pod\nsalt\n{cups} cups flour\n\n",
      )
      expect page_reads(page, "\n1 heaping tbsp cocoa\n1 egg\n1 vanilla pod\nsalt, to taste\n")
      expect page_reads(page, "\n1 heaping tbsp cocoa\n1 egg, for sealing\n1 egg, for brushing\n")
    }
  })
}

// ---- Withheld sizes ----

test "the terminal says what a step needs, in lemons or in grams" with scenarios {
  settings = "serves: 6; sizes: 1 serving; tolerance: 5%; systems: metric; can be cut: lemon"
  with_folder([("a", recipe(settings, "1 lemon; 2 g yeast"))], () => {
    result = run_command("in site")
    expect result.exit_code == 1 and result.stdout == "Wrote 2 pages for 1 recipe.\n"
    expect result.stderr.lines() == [
      "recipe-pages: a.recipe: withheld 1 serving: lemons (a.recipe:8): a step needs about 0.17, and no measure in metric is within 5% of that",
      "recipe-pages: a.recipe: withheld 1 serving: yeast (a.recipe:9): a step needs about 0.33 g, and no measure in metric is within 5% of that",
    ]
  })
}

// A cake and its buttercream, which both have salt.
fn salted_cake(size: Str, flavors: Str) -> List<(Text, Text)> {
  salted = for_twelve(
    "sizes: {size}; tolerance: 5%",
    "3 cups flour; 1/2 tsp salt; 3 eggs; 1 batch buttercream",
    `Mix {flour}, {salt} and {eggs}.; Bake at {350°F} for 30 minutes, and spread with {buttercream}.`,
  )
  [("cake", salted), ("buttercream", recipe("tolerance: 5%", "3 cups powdered sugar; {flavors}"))]
}

test "the index names salt once, and the terminal gives both of its lines" with scenarios {
  with_folder(salted_cake("4 servings", "1/4 tsp salt"), () => {
    result = run_command("in site")
    expect result.exit_code == 1 and result.stdout == "Wrote 4 pages for 1 recipe.\n"
    expect result.stderr.contains("salt (buttercream.recipe:5)")
    expect result.stderr.contains("salt (cake.recipe:7)")
    expect index_has("Not for 4 servings: the salt can't be measured closely enough.")
  })
}

test "the index lists three names with a comma" with scenarios {
  with_folder(salted_cake("2 servings", "1 tsp vanilla; 3/8 tsp salt"), () => {
    result = run_command("in site")
    expect result.exit_code == 1 and result.stdout == "Wrote 4 pages for 1 recipe.\n"
    expect result.stderr.lines().size == 4 and result.stderr.contains("salt (cake.recipe:7)")
    expect index_has(
      "Not for 2 servings: the vanilla, salt and eggs can't be measured closely enough."
    )
  })
}

// ---- Beaten egg ----

const beating = "tolerance: 5%\nbeaten egg: 50 g, 3 tbsp"

test "half of a three-egg cake has beaten egg" with scenarios {
  text = for_twelve(
    "sizes: 2 servings, 6 servings, 24 servings; {beating}",
    "3 cups flour; 3 eggs",
    `Sift {flour}, and beat in {eggs}.; Bake at {350°F} for 30 minutes.`,
  )
  with_folder([("a", text)], () => {
    expect run_command("in site") == CommandResult {
      stdout: "Wrote 13 pages for 1 recipe.\nBeaten amounts are used in 2 sizes.\n",
    }

    expect page_reads("a.serves-6.metric", "beat in 75 g beaten egg.")
    expect page_reads(
      "a.serves-6.metric",
      "This size doesn't come out in whole eggs. Where an amount is beaten, beat first and then measure.",
    )
    expect page_reads("a.serves-24.metric", "beat in 6 eggs.")
    expect not page_reads("a.serves-24.metric", "beaten")
  })
}

test "sizes that a nudge can make are the same with the setting as without it" with scenarios {
  text = for_twelve(
    "sizes: 15 servings, 17 servings",
    "3 cups flour; 3 eggs",
    `Sift {flour}, and beat in {eggs}.`,
  )
  with_folder([("cake", text)], beating, () => {
    result = run_command("in site")
    expect result == CommandResult { stdout: "Wrote 10 pages for 1 recipe.\n" }
    paths = [15, 17].map(servings => "site/cake.serves-{servings}.metric.html")
    before = paths.map(path => read_file(path))
    write_file("in/kitchen.txt", "tolerance: 5%")
    expect run_command("in site") == result
    expect paths.map(path => read_file(path)) == before
  })
}

test "the cake's leftover egg goes in the glaze" with scenarios {
  text = for_twelve(
    "sizes: 6 servings",
    "3 cups flour; 3 eggs, cold; 1 batch glaze",
    `Mix {flour} and {2 eggs}.; Fold in {rest of the eggs}, and brush with {glaze}.`,
  )
  with_folder([("cake", text), ("glaze", recipe("", "1 egg; 2 tbsp milk"))], beating, () => {
    expect run_command("in site") == CommandResult {
      stdout: "Wrote 7 pages for 1 recipe.\nBeaten amounts are used in 1 size.\n",
    }

    page = "cake.serves-6.metric"
    expect page_reads(page, "\n1 egg + 25 g beaten egg (takes 2 eggs), cold\n")
    expect page_reads(page, "\n25 g beaten egg (takes 1 egg)\n")
    expect page_reads(page, "\n1 egg + 50 g beaten egg (takes 2 eggs)\n")
  })
}

test "eggs aren't blamed when only the salt is in the way" with scenarios {
  text = for_twelve(
    "sizes: 2 servings, 6 servings",
    "3 cups flour; 1/4 tsp salt; 3 eggs",
    `Mix {flour}, {salt} and {eggs}.`,
  )
  with_folder([("cake", text)], beating, () => {
    result = run_command("in site")
    expect result.exit_code == 1
    expect result.stdout == "Wrote 7 pages for 1 recipe.\nBeaten amounts are used in 1 size.\n"
    expect result.stderr.lines().size == 1 and result.stderr.contains("withheld 2 servings: salt ")
    expect index_has("Not for 2 servings: the salt can't be measured closely enough.")
  })
}

test "bananas still have to be whole" with scenarios {
  text = for_twelve(
    "sizes: 6 servings, 15 servings",
    "3 cups flour; 3 bananas; 1 egg",
    `Mash {bananas}, and mix with {egg} and {flour}.`,
  )
  with_folder([("bread", text)], beating, () => {
    result = run_command("in site")
    expect result.exit_code == 1
    expect result.stdout == "Wrote 7 pages for 1 recipe.\nBeaten amounts are used in 1 size.\n"
    expect result.stderr.lines().size == 1
      and result.stderr.contains("withheld 6 servings: bananas ")
    expect page_reads("bread.serves-15.metric", "to suit whole bananas.")
  })
}

test "nothing is beaten without her leave" with scenarios {
  with_yolk = for_twelve(
    "sizes: 6 servings",
    "2 cups flour; 1 egg; 1 egg yolk",
    `Mix {flour}, {egg} and {egg yolk}.`,
  )
  salad = for_twelve(
    "sizes: 6 servings; beaten egg: no",
    "2 lb potatoes; 3 eggs",
    `Boil {potatoes} and {eggs}.`,
  )
  with_folder([("cookies", with_yolk), ("salad", salad)], beating, () => {
    result = run_command("in site")
    expect result.exit_code == 1 and result.stdout == "Wrote 7 pages for 2 recipes.\n"
    expect result.stderr.lines().size == 2
    expect result.stderr.contains("egg yolks (cookies.recipe:7)")
    expect result.stderr.contains("eggs (salad.recipe:7)")
  })
}

test "a setting with no volume is refused, and so is an egg that could be cut too" with scenarios {
  (kitchen, text, place) = each(
    (
      "{beating}\nbeaten egg yolk: 18 g",
      for_twelve("", "3 eggs; 1 egg yolk", `Whisk {eggs} and {egg yolk}.`),
      "kitchen.txt:3",
    ),
    (
      Text(beating),
      for_twelve("can be cut: egg", "3 cups flour; 3 eggs", `Mix {flour} and {eggs}.`),
      "cake.recipe:6",
    ),
  )
  with_folder([("cake", text)], kitchen, () => {
    result = run_command("in site")
    expect result.exit_code == 2 and result.stdout == ""
    expect result.stderr.starts_with("recipe-pages: {place}: ")
  })
}

// ---- Pinches ----

const pinch_note = " A pinch is half of ⅛ tsp.</footer>"

fn brownies(settings: Str, ingredients: Str = "1/4 tsp salt") -> Text {
  recipe("serves: 16; tolerance: 5%; {settings}", "1 cup sugar; {ingredients}")
}

// Checks the step, both lists and the note on rounding, in every system.
fn expect_salt(size: Str, amount: Str) {
  for system in ["cups", "metric", "ounces"] {
    html = read_file("site/a.{size}.{system}.html") else panic("it's published")
    expect html.count("<b>{amount}</b> salt<") == 3
    if amount.contains("pinch") {
      expect html.contains(pinch_note)
    } else {
      expect not html.contains("pinch")
    }
  }
}

test "a quarter batch of brownies has a pinch of salt" with scenarios {
  with_folder([("a", brownies("sizes: 4 servings; can be pinched: salt"))], () => {
    expect run_command("in site") == CommandResult { stdout: "Wrote 7 pages for 1 recipe.\n" }
    expect_salt("serves-4", "1 pinch")
    expect_salt("serves-16", "¼ tsp")
  })
}

test "a pinch comes after the spoons" with scenarios {
  text = brownies("pan: 8 in square; sizes: 9 in square, 12 servings")
  with_folder([("a", text)], "can be pinched: salt, nutmeg", () => {
    expect run_command("in site") == CommandResult { stdout: "Wrote 10 pages for 1 recipe.\n" }
    expect_salt("9in-square", "¼ tsp + 1 pinch")
    expect_salt("serves-12", "⅛ tsp + 1 pinch")
  })
}

test "only what can't be pinched is blamed" with scenarios {
  text = brownies("sizes: 4 servings; can be pinched: salt", "1/4 tsp salt; 1/4 tsp baking soda")
  with_folder([("a", text)], () => {
    result = run_command("in site")
    expect result.exit_code == 1 and result.stdout == "Wrote 4 pages for 1 recipe.\n"
    expect result.stderr.lines().size == 1 and result.stderr.contains("4 servings: baking soda ")
    expect index_has("Not for 4 servings: the baking soda can't be measured closely enough.")
  })
}

test "there's no word of a pinch if a spoon will do" with scenarios {
  text = brownies("sizes: 20 servings; tolerance for salt: 25%; can be pinched: salt")
  with_folder([("a", text)], () => {
    expect run_command("in site") == CommandResult { stdout: "Wrote 7 pages for 1 recipe.\n" }
    expect_salt("serves-20", "¼ tsp")
  })
}

test "a size can have both beaten egg and a pinch" with scenarios {
  settings = "sizes: 4 servings; beaten egg: 50 g, 3 tbsp; can be pinched: salt"
  with_folder([("a", brownies(settings, "1/4 tsp salt; 2 eggs"))], () => {
    expect run_command("in site") == CommandResult {
      stdout: "Wrote 7 pages for 1 recipe.\nBeaten amounts are used in 1 size.\n",
    }

    expect_salt("serves-4", "1 pinch")
  })
}

test "a recipe can't pinch what it doesn't list" with scenarios {
  with_folder([("a", brownies("sizes: 4 servings; can be pinched: salt, nutmeg"))], () => {
    result = run_command("in site")
    stderr =
      "recipe-pages: a.recipe: a setting names \"nutmeg\", which isn't an ingredient's whole name\n"
    expect result == CommandResult { exit_code: 2, stderr }
  })
}

test "a listed weight is pinched by her cup weight" with scenarios {
  text = brownies("sizes: 2 servings; cup of salt: 288 g; can be pinched: salt", "3 g salt")
  with_folder([("a", text)], () => {
    expect run_command("in site") == CommandResult { stdout: "Wrote 7 pages for 1 recipe.\n" }
    expect_salt("serves-2", "1 pinch")
  })
}

test "the lists make ⅛ tsp of two pinches, and the page still says what a pinch is" with scenarios {
  text = for_twelve("sizes: 3 servings", "1/2 tsp salt; 1 batch glaze", `Mix {salt} and {glaze}.`)
  glaze = recipe("", "1/2 tsp salt", `Mix {1/4 tsp salt}, {1/4 tsp salt}.`)
  with_folder([("a", text), ("glaze", glaze)], "tolerance: 5%\ncan be pinched: salt", () => {
    result = run_command("in site")
    expect result.exit_code == 0
    for page in ["a.serves-3.cups", "a.serves-3.metric"] {
      expect page_reads(page, "\n⅛ tsp salt\n\nSteps\n\nMix 1 pinch salt, 1 pinch salt.")
      expect page_reads(page, "Shopping list\n\n¼ tsp salt\n")
      expect has_text("site/{page}.html", pinch_note)
    }
  })
}
