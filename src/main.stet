// recipe-pages RECIPES SITE
import cli

// Writes each recipe as a web page in every size and measuring system.
data Options {
  recipes: cli.File,  // a folder of .recipe files
  site: cli.File,     // the folder to write the pages in
}

Options is cli.Cli { recipes as "RECIPES", site as "SITE" }

fn main() -> u8 {
  _ = cli.read<Options>("recipe-pages") catch e { return cli.report(e) }
  0
}
