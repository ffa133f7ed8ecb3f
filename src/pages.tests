import ./samples { recipe }

fn site_for(file: Str, text: Str) -> Site { build([samples.dish([(file, text)])]) }

test "there's a page for each size and system, and none for a size that's withheld" {
  site = site_for(
    "cake.recipe",
    recipe("serves: 6; sizes: 3 servings, 4 servings; systems: metric, cups", "3 eggs"),
  )
  expect site.pages.map(page => page.name) == [
    "cake.serves-6.metric.html", "cake.serves-6.cups.html", "cake.serves-4.metric.html",
    "cake.serves-4.cups.html", "index.html",
  ]
  expect site.pages.all(page => not page.html.contains("serves-3"))
  expect site.pages[4].html.contains("Not for 3 servings: the eggs ")
  expect site.withheld == [
    "cake.recipe: withheld 3 servings: eggs (cake.recipe:6): a step needs about 1.5, and no whole number is within 5% of that",
  ]
}

test "her words and file names can't become markup" {
  text = recipe("serves: 1", "1 cup <i>M&Ms").replace("Sample", "<script>")
  html = site_for(`a "b#.recipe`, text).pages[0].html
  expect not html.contains("<script>") and not html.contains("<i>")
  expect html.contains("<b>1 cup</b> &lt;i&gt;M&amp;Ms")
  expect html.contains(`href="./a%20%22b%23.serves-1.metric.html"`)
}

// A cake for 10 that's made of smaller recipes, each of which has one of these ingredients.
fn site_of_parts(settings: Str, ingredients: [Str]) -> Site {
  var files = List<(Text, Text)>(), lines: List<Text> = ["10 cups flour"]
  for at, ingredient in ingredients {
    text = recipe("", ingredient).replace(" | geese}", "}")  // A mark takes one form of a name.
    files.push(("part{at}.recipe", text))
    lines.push("1 batch part{at}")
  }

  files.push(("cake.recipe", recipe("serves: 10; {settings}", lines.join("; "))))
  build(cookbook.read("tolerance: 5%\ntolerance for salt: 25%\ntolerance for egg: 6%", files))
}

fn text_between(html: Str, before: Str, after: Str) -> Text {
  (html.cut_text(before).1 else "").cut_text(after).0
}

// Lines with the same `item` are one item on the shopping list.
table Listed | line: Str           | shown: Str  | item: Int {
  salt       | "1/8 tsp salt"      | "salt"      | 0
  loud_salt  | "1/8 tsp SALT"      | "SALT"      | 0
  sea_salt   | "1/8 tsp sea salt"  | "sea salt"  | 1
  wide_salt  | "1/8 tsp Sea  salt" | "Sea  salt" | 1
  egg        | "1 egg"             | "eggs"      | 2
  eggs       | "3 Eggs"            | "Eggs"      | 2
  egg_grams  | "1 g egg"           | "egg"       | 3
  eggs_grams | "1 g eggs"          | "eggs"      | 4
  geese      | "1 goose | geese"   | "geese"     | 5
  gooses     | "1 goose"           | "gooses"    | 5
  milk       | "2 cups milk"       | "milk"      | 6
}

type Listing = List<Listed> where it.size <= 8

test "the index names all that's to blame, once each, in the terminal's order" (list: Listing) {
  site = site_of_parts("sizes: 5 servings; nudge: 0%", list.map(listed => listed.line))
  blamed = list.filter(listed => listed != :milk)  // Only the milk can be halved.
  expect site.withheld.map(line => text_between(line, "servings: ", " ("))
    == blamed.map(listed => Text(listed.shown))

  var expected = List<Text>()
  for at, listed in blamed {
    is_new = not blamed[..at].any(earlier => earlier.item == listed.item)
    reads_the_same = expected.any(name => name.equals_no_case_ascii(listed.shown))
    if is_new and not reads_the_same { expected.push(listed.shown) }
  }

  named = text_between(site.pages[site.pages.size - 1].html, "servings: the ", " can")
  expect named.replace(" and ", ", ") == expected.join(", ")
  expect named.count(" and ") == Int(expected.size > 1)
  if named.cut_text(" and ").1 is some(last) { expect expected.last() == last }
}

fn nudged_for(ingredients: Str) -> Text {
  site = site_of_parts("sizes: 7 servings; systems: cups", ingredients.split_text("; "))
  text_between(site.pages[1].html, "to suit whole ", ".")
}

test nudged_for {
  "3 eggs; 3 Eggs"                                    => "eggs"
  "3 eggs; 30 almonds; 3 lemons"                      => "eggs and lemons"
  "3 Lemons; 3 eggs; 6 lemons; 3 bay leaves; 3 limes" => "Lemons, eggs, bay leaves and limes"
  "3 goose | geese; 3 gooses"                         => "geese"
}

test "the note on rounding doesn't name an ingredient twice either" {
  site = site_of_parts("systems: cups", ["1 tsp Salt", "2 eggs", "1 tsp salt", "1 Egg"])
  expect text_between(site.pages[0].html, "at most 5% (", ")") == "Salt 25%, eggs 6%"
}

fn site_with_beating(files: [(Text, Text)]) -> Site {
  build(
    cookbook.read(
      "tolerance: 5%\nsystems: metric\nbeaten egg: 50 g, 3 tbsp\nbeaten yolk: 20 g, 1 tbsp\nbeaten white: 30 g, 2 tbsp",
      files,
    )
  )
}

// What a size of a cake for 12 says that it was nudged for, and what it says is beaten.
fn remarked(servings: Int, listed: Str, glaze_settings: Str, glaze: Str) -> (Text, Text) {
  html = site_with_beating([
    ("cake.recipe", recipe("serves: 12; sizes: {servings} servings", "{listed}; 1 batch glaze")),
    ("glaze.recipe", recipe(glaze_settings, glaze)),
  ]).pages[1].html
  (text_between(html, "to suit whole ", "."), text_between(html, "come out in whole ", "."))
}

test remarked {
  15, "3 eggs", "", "3 yolks"                    => ("yolks and eggs", "")
  6, "3 eggs; 2 whites; 100 g yolk", "", "1 Egg" => ("", "Eggs")
  6, "3 eggs; 1 white", "", "1 yolk"             => ("", "yolks, eggs and whites")
  15, "3 bananas; 3 eggs", "", "1 yolk"          => ("bananas", "yolks")
  15, "1 egg", "beaten egg: no", "3 eggs"        => ("eggs", "eggs")
}

test "the sizes with beaten portions are counted over all recipes" {
  text = recipe("serves: 12; sizes: 2 servings, 4 servings, 6 servings", "3 eggs")
  expect site_with_beating([("a.recipe", text), ("b.recipe", text)]).beaten_sizes == 4
}

// Every line that's made of up to five of these.
fn lines_with_braces() -> List<Text> {
  pieces = [`{=`, `{`, `}`, " big ", ", ", `{milk}`]
  var all = List<Text>(), longest: List<Text> = [""]
  for _ in 0..5 {
    longest = longest.flat_map(line => pieces.map(piece => line + piece))
    all.extend(longest)
  }

  all
}

test "no page has a brace, and one that meets another is said not to be closed" {
  (start, at) = each(("1 cup milk", 6), ("salt", 7), ("Mix", 9))
  text = "title: A\nserves: 1\ntolerance: 5%\nsystems: cups\ningredients:\n1 cup milk\nsalt\nsteps:\nMix\nAdd \{milk}"
  var published = 0
  for line in lines_with_braces() {
    dishes = cookbook.read("", [("a.recipe", text.replace(start, "{start} {line}"))]) catch e {
      braces = line.bytes.filter(byte => byte is '{' | '}')
      if braces.starts_with(`{{`) or braces.starts_with(`{}{{`) {
        expect e.lines[0].starts_with("a.recipe:{at}: ") and e.lines[0].contains("isn't closed")
      }

      continue
    }

    body = text_between(build(dishes).pages[0].html, "<body>", "</body>")
    expect body.contains("milk") and not body.has('{') and not body.has('}')
    published += 1
  }

  expect published > 0
}
