// Suggests dinner from a small cookbook. Give it leftovers as arguments, or it picks three itself.
// Its options describe the rest of your kitchen.

import cli
import leftovers { Cookbook, Kitchen, Recipe, Suggestion, is_blank, without_repeats }

const collection = """
  Okonomiyaki: cabbage, egg, flour, dashi, scallion
  Egg fried rice: rice, egg, cabbage, soy sauce
  Cabbage rolls: cabbage, rice, minced pork, onion, tomato
  Omurice: rice, egg, chicken, onion, ketchup
  Egg on rice: rice, egg, soy sauce
  Bubble and squeak: potato, cabbage, butter
  Coleslaw: cabbage, carrot, mayonnaise
  Spanish omelette: egg, potato, onion, olive oil
  French toast: bread, egg, milk, butter
  Rice pudding: rice, milk, sugar
  Panzanella: bread, tomato, onion, basil, olive oil
  Cheese on toast: bread, cheese
  """

fn parse_recipe(line: Str) -> Recipe {
  (name, rest) = line.cut(':')
  ingredients = rest else panic("each line of the collection has a colon")
  Recipe { name, ingredients: ingredients.split(',').map(each => "{each}") }
}

const usage: LogLine =
  "usage: demo [LEFTOVER...] [--cupboard A,B] [--ruled-out A,B] [--must-use A,B] [--most-to-buy N]"

// Suggests dinner from a small cookbook.
// Leftovers come before the first option, or after `--`. A name anywhere else is refused.
// To give an option several names, join them by commas.
data Arguments {
  leftovers: List<Text>,
  cupboard: List<Text>,   // what you have, but needn't use up
  ruled_out: List<Text>,  // what you can't eat, by its whole name
  must_use: List<Text>,   // what has to go today
  most_to_buy: Size?,     // how many ingredients may be missing
}

Arguments is cli.Cli {
  leftovers as "LEFTOVER",
  cupboard as "--cupboard A,B",
  ruled_out as "--ruled-out A,B",
  must_use as "--must-use A,B",
  most_to_buy as "--most-to-buy N"
}

// A command line has leftovers, then options, and then perhaps `--` and more leftovers.
fn parse_arguments(words: [Str]) -> Arguments {
  arguments = cli.parse<Arguments>("demo", words)
  if first_stray(options_in(words)) is some(stray) {
    fail cli.invalid(
      "demo",
      "{stray} follows an option. Leftovers come first, and an option's names are joined by commas",
    )
  }

  arguments
}

// Returns the words from the first option up to any `--`.
fn options_in(words: [Str]) -> [Str] {
  end = words.find("--") else words.size
  start = words[..end].find_where(word => word.starts_with("--")) else end
  words[start..end]
}

// Read by themselves, the options should give no leftover. A name among them may have been meant
// for one, as in `--ruled-out milk, cheese`, so it mustn't be taken for something to use up.
fn first_stray(options: [Str]) -> Text? {
  strays = cli.parse<Arguments>("demo", options).leftovers
  strays.first_where(name => not is_blank(name))
}

fn Arguments.kitchen(self) -> Kitchen {
  Kitchen {
    cupboard: names_in(@cupboard),
    ruled_out: names_in(@ruled_out),
    must_use: names_in(@must_use),
    most_to_buy: @most_to_buy,
  }
}

// An option may be repeated, and each time may have several names with commas between them.
fn names_in(values: [Text]) -> List<Text> {
  values
    .flat_map(value => value.split(',').map(name => "{name.trim()}"))
    .filter(name => not is_blank(name))
}

fn line_for(dinner: Suggestion) -> Text {
  var line = "{dinner.name}: uses {dinner.uses.join(", ")}"
  if not dinner.from_cupboard.is_empty() {
    line.add("; takes {dinner.from_cupboard.join(", ")} from the cupboard")
  }

  missing = if dinner.missing.is_empty() { "nothing else" } else { dinner.missing.join(", ") }
  "{line}; needs {missing}"
}

fn print_suggestions(leftovers: [Text], kitchen: Kitchen) {
  cookbook = Cookbook.new(collection.lines().map(line => parse_recipe(line)))
  for name in without_repeats(leftovers + kitchen.must_use) {
    if not cookbook.has_ingredient(name) { Console.print("No recipe uses {name}.") }
  }

  for name in without_repeats(kitchen.ruled_out) {
    if not cookbook.has_ingredient(name) {
      Console.print("No recipe uses {name}, so that rules out nothing.")
    }
  }

  dinners = cookbook.suggest(leftovers, 5, kitchen)
  for dinner in dinners { Console.print(line_for(dinner)) }
  if dinners.is_empty() and kitchen != Kitchen {} { Console.print("No recipe fits your kitchen.") }
}

fn main() -> u8 {
  words = Env.args()
  arguments = parse_arguments(words.map(word => word[..])) catch e {
    status = cli.report(e)
    if status != 0 { Log.line(usage) }
    return status
  }

  kitchen = arguments.kitchen()
  named = arguments.leftovers.filter(name => not is_blank(name))
  has_leftovers = not named.is_empty() or not kitchen.must_use.is_empty()
  print_suggestions(if has_leftovers { named } else { ["cabbage", "egg", "rice"] }, kitchen)
  0
}
