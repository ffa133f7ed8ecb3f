// Lays out the site's pages as HTML.
import markup
import ./cookbook { Dish }
import ./scaling { Scaled, Withheld }
import ./settings { System }
import ./sizes { BatchSize }
import ./wording { Sheet, Span }

pub data Page { name: Text, html: Text }

// The pages, and a line for the cook about each ingredient that kept a size back.
// `beaten_sizes` counts the published sizes that have a beaten portion.
pub data Site { pages: List<Page>, withheld: List<Text>, beaten_sizes: Int = 0 }

const style: Html = embed "style.html"

pub fn build(dishes: [Dish]) -> Site {
  var site = Site { pages: [], withheld: [] }, entries = List<Html>()
  for dish in dishes {
    var made = List<Scaled>(), withheld = List<Withheld>()
    for size in dish.main().recipe.sizes {
      invariant every scaled in made {
        every version in scaled.versions { version.is_right_for(dish, scaled.plan) }
      }

      made.push(scaling.scale(dish, size) catch failure {
        withheld.push(failure)
        continue
      })
    }

    shown = made.map(scaled => scaled.size)
    site.beaten_sizes += made.count(
      scaled => scaled.versions.any(version => not version.beaten(dish).is_empty())
    )
    for scaled in made {
      for version in scaled.versions {
        site.pages.push(recipe_page(Sheet(dish, scaled, version), shown))
      }
    }

    for failure in withheld {
      size = failure.size.written(failure.size.own_unit())
      for reason in failure.reasons {
        site.withheld.push("{dish.main().file}: withheld {size}: {wording.explain(reason, dish)}")
      }
    }

    entries.push(index_entry(dish, shown, withheld))
  }

  site.pages.push(page("index.html", "Recipes", "<h1>Recipes</h1>\n{entries}"))
  site
}

fn page(name: Str, title: Str, body: Html) -> Page {
  html: Html = """
    <html lang="en">
    <meta charset="utf-8">
    <meta name="viewport" content="width=device-width, initial-scale=1">
    <title>{title}</title>
    {style}<body>
    {body}</body>
    </html>

    """
  Page { name, html: "<!doctype html>\n" + html.text() }
}

// A slug and a system have no dots, so no two pages share a name.
fn page_name(dish: Dish, size: BatchSize, system: System) -> Text {
  "{dish.main().file.trim_suffix(cookbook.extension)}.{size.slug()}.{system.name}.html"
}

fn link(name: Str, label: Str, is_current: Bool = false) -> Html {
  if is_current {
    return "<a href=\"./{name}\" aria-current=\"page\">{label}</a>\n"
  }

  "<a href=\"./{name}\">{label}</a>\n"
}

fn index_entry(dish: Dish, shown: [BatchSize], withheld: [Withheld]) -> Html {
  recipe = dish.main().recipe
  system = recipe.systems[0]
  links = shown.map(size => link(page_name(dish, size, system), size.written(system.length)))
  var notes = List<Html>()
  for failure in withheld {
    names = wording.name_each_once(failure.reasons.map(reason => reason.ingredient))
    size = failure.size.written(system.length)
    notes.push(
      "<p class=\"withheld\">Not for {size}: the {names} can't be measured closely enough.</p>\n"
    )
  }

  "<h2>{recipe.title}</h2>\n<nav>\n{links}</nav>\n{notes}"
}

fn recipe_page(sheet: Sheet, shown: [BatchSize]) -> Page {
  dish = sheet.dish
  recipe = dish.main().recipe
  size = sheet.scaled.size
  system = sheet.version.system
  size_links = shown.map(
    other => link(page_name(dish, other, system), other.written(system.length), other == size)
  )
  system_links =
    recipe.systems.map(other => link(page_name(dish, size, other), other.label, other == system))

  var remarks = List<Html>(), parts = List<Html>()
  for remark in sheet.remarks() { remarks.push("<p class=\"remark\">{remark}</p>\n") }
  for at in 0..dish.parts.size { parts.push(part_section(sheet, at)) }

  body: Html = """
    <a class="home" href="./index.html">All recipes</a>
    <h1>{recipe.title}</h1>
    <p class="yield">{yield_line(sheet)}</p>
    <nav aria-label="Size">
    {size_links}</nav>
    <nav aria-label="Measures">
    {system_links}</nav>
    {remarks}{parts}<h2>Shopping list</h2>
    <ul class="shopping">
    {items(sheet.shopping_list())}</ul>
    <footer>{sheet.rounding_note()}</footer>

    """
  title = "{recipe.title}: {size.written(system.length)}, {system.label}"
  page(page_name(dish, size, system), title, body)
}

fn yield_line(sheet: Sheet) -> Text {
  main = sheet.dish.main()
  var facts = List<Text>()
  if sheet.scaled.servings(main) is some(count) { facts.push("Serves {count.written()}") }
  if sheet.scaled.pan(sheet.dish, main) is some(pan) {
    facts.push("Fills {pan.written(sheet.version.system.length)}")
  }

  facts.join(" · ")
}

fn part_section(sheet: Sheet, at: Int) -> Html {
  title = if sheet.dish.parts.size == 1 { "Recipe" } else { sheet.dish.parts[at].recipe.title[..] }
  """
    <h2>{title}</h2>
    <div class="part">
    <div><h3>Ingredients</h3>
    <ul class="ingredients">
    {items(sheet.ingredient_list(at))}</ul></div>
    <div><h3>Steps</h3>
    <ol class="steps">
    {items(sheet.steps(at))}</ol></div>
    </div>

    """
}

fn items(lines: [List<Span>]) -> List<Html> { lines.map(item) }

fn item(spans: List<Span>) -> Html { "<li>{spans.map(span_html)}</li>\n" }

fn span_html(span: Span) -> Html {
  match span.written() {
    (none, text) => "{text}"
    (some(number), of) => "<span class=\"amount\"><b>{number}</b> {of}</span>"
  }
}
