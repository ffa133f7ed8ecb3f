import ./samples { recipe }

fn site_for(file: Str, text: Str) -> Site { build([samples.dish([(file, text)])]) }

test "there's a page for each size and system, and none for a size that's withheld" {
  site = site_for(
    "cake.recipe",
    recipe("serves: 6; sizes: 3 servings, 4 servings; systems: metric, cups", "3 eggs"),
  )
  expect site.pages.map(page => page.name) == [
    "cake.serves-6.metric.html", "cake.serves-6.cups.html", "cake.serves-4.metric.html",
    "cake.serves-4.cups.html", "index.html",
  ]
  expect site.pages.all(page => not page.html.contains("serves-3"))
  expect site.pages[4].html.contains("Not for 3 servings: the eggs ")
  expect site.withheld == [
    "cake.recipe: withheld 3 servings: eggs (cake.recipe:6): a step needs about 1.5, and no whole number is within 5% of that",
  ]
}

test "her words and file names can't become markup" {
  text = recipe("serves: 1", "1 cup <i>M&Ms").replace("Sample", "<script>")
  html = site_for(`a "b#.recipe`, text).pages[0].html
  expect not html.contains("<script>") and not html.contains("<i>")
  expect html.contains("<b>1 cup</b> &lt;i&gt;M&amp;Ms")
  expect html.contains(`href="./a%20%22b%23.serves-1.metric.html"`)
}
