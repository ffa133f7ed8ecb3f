// recipe-pages RECIPES SITE
import cli
import io
import ./cookbook { Dish, Mistakes }
import ./pages
import ./publishing { InTheWay }

// Nothing else writes or removes a file, so the claims on `publish` cover the whole command.
claim never uses files except [files.read, publishing.publish]

// Writes each recipe as a web page in every size and measuring system.
data Options {
  recipes: cli.File,  // a folder of .recipe files, which may also have a kitchen.txt
  site: cli.File,     // the folder to write the pages in
}

Options is cli.Cli { recipes as "RECIPES", site as "SITE" }

const exit_withheld = 1
const exit_bad_recipes = 2
const exit_not_written = 3

fn read_dishes(folder: Path) -> List<Dish> {
  var kitchen = "", files = List<(Text, Text)>()
  for name in io.list_names(folder) {
    if name == cookbook.kitchen_file {
      kitchen = io.read_text("{folder}/{name}")
    } else if name.ends_with(cookbook.extension) and not name.starts_with(".") {
      files.push((name, io.read_text("{folder}/{name}")))
    }
  }

  // Going on with the wrong folder would empty the site.
  if files.is_empty() {
    fail Mistakes { lines: ["there are no .recipe files in that folder"] }
  }

  cookbook.read(kitchen, files)
}

fn report(lines: [Text]) {
  for line in lines { io.print_error("recipe-pages: {line}") }
}

fn main() -> u8 {
  options = cli.read<Options>("recipe-pages") catch e { return cli.report(e) }
  dishes = read_dishes(options.recipes.path()) catch e {
    match e {
      Mistakes(mistakes) => report(mistakes.lines)
      io.Error(error) => report(["{error}"])
    }

    return exit_bad_recipes
  }

  site = pages.build(dishes)
  publishing.publish(options.site.path(), site.pages) catch e {
    match e {
      InTheWay(file) => report(["{file.name} is in the way, since this command didn't write it"])
      io.Error(error) => report(["the site is incomplete: {error}"])
    }

    return exit_not_written
  }

  report(site.withheld)
  Console.print("Wrote {site.pages.size.with_noun("page")} for {dishes.size.with_noun("recipe")}.")
  if site.beaten_sizes > 0 {
    Console.print("Beaten amounts are used in {site.beaten_sizes.with_noun("size")}.")
  }

  if site.withheld.is_empty() { 0 } else { exit_withheld }
}
