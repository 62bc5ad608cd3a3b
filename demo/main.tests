import system { FakeEnv, FakeLog, FakeStdout }

fn printed_for(arguments: [Text]) -> Text {
  var stdout = FakeStdout.new()
  with Console = edit stdout, Env = FakeEnv { arguments } { expect main() == 0 }
  stdout.out.utf8_lossy()
}

test "the recipe that uses everything comes first" {
  expect printed_for(["cabbage", "egg", "rice"])
    .starts_with("Egg fried rice: uses rice, egg, cabbage; needs soy sauce\nEgg on rice: ")
}

test "an unknown leftover is pointed out" {
  expect printed_for(["durian", "cheese", "bread"]).starts_with(
    "No recipe uses durian.\nCheese on toast: uses bread, cheese; needs nothing else\n"
  )
}

test "plurals find the recipes that list singulars" {
  printed = printed_for(["tomatoes", "potatoes", "onions"])
  expect printed.lines().map(line => line.cut(':').0)
    == ["Spanish omelette", "Cabbage rolls", "Panzanella", "Bubble and squeak", "Omurice"]
}

test "a blank leftover isn't spoken of" {
  expect printed_for([each("", " \u{200b}"), "cheese"])
    == "Cheese on toast: uses cheese; needs bread\n"
}

type Food = cheese | egg | rice | durian

type Unseen =
  | space
  | tab
  | no_break_space
  | byte_order_mark
  | zero_width_space
  | word_joiner
  | soft_hyphen

type Argument = food(Food) | blank(List<Unseen>)

table text_of(unseen: Unseen) -> Str {
  :space            => " "
  :tab              => "\t"
  :no_break_space   => "\u{a0}"
  :byte_order_mark  => "\u{feff}"
  :zero_width_space => "\u{200b}"
  :word_joiner      => "\u{2060}"
  :soft_hyphen      => "\u{ad}"
}

test "blank arguments never change what's printed" (arguments: List<Argument>) {
  var all = List<Text>(), foods = List<Text>()
  for argument in arguments {
    match argument {
      :food(food) => {
        all.push(food.name)
        foods.push(food.name)
      }
      :blank(parts) => all.push(parts.map(each => text_of(each)).join(""))
    }
  }

  expect printed_for(all) == printed_for(foods)
}

test "an invisible character that counts isn't taken for a blank" {
  expect printed_for(["\u{200d}"]) == "No recipe uses \u{200d}.\n"
}

fn words_of(line: Str) -> List<Text> { line.words().map(word => "{word}") }

test "all four options can be given together" {
  line = "egg --cupboard milk,butter --ruled-out cheese --must-use bread --most-to-buy 1"
  expect printed_for(words_of(line))
    == "French toast: uses bread, egg; takes milk, butter from the cupboard; needs nothing else\n"
}

test "names can be split by commas, or the option repeated" {
  arguments: List<Text> = each(
    ["bread", "--ruled-out", "egg, Olive oil"].map(word => "{word}"),
    ["bread", "--ruled-out=egg", "--ruled-out", "olive oil"].map(word => "{word}"),
  )

  expect printed_for(arguments) == "Cheese on toast: uses bread; needs cheese\n"
}

test "it picks no leftovers if something must be used" {
  expect printed_for(["--must-use", "bread"]) == printed_for(["bread"])
}

test "it says so when nothing fits" {
  line = each("--most-to-buy 0", "cheese --ruled-out bread", "--must-use cheese,rice")
  expect printed_for(words_of(line)) == "No recipe fits your kitchen.\n"
}

test "something unknown that must be used is pointed out once" {
  expect printed_for([each("egg", "durian"), "--must-use", "durian"])
    == "No recipe uses durian.\nNo recipe fits your kitchen.\n"
}

test "an option with only blank names changes nothing" {
  option = each("--cupboard", "--ruled-out", "--must-use")
  leftover = each("", "cheese", "durian")
  expect printed_for([leftover, option, each("", " ,\u{200b}")]) == printed_for([leftover])
}

// Checks that nothing is suggested and the usage line is shown, and returns the message before it.
fn refusal_of(arguments: [Text]) -> Text {
  var stdout = FakeStdout.new(), log = FakeLog.new()
  with Console = edit stdout, Log = edit log, Env = FakeEnv { arguments } { expect main() == 2 }
  expect stdout.out.is_empty()
  expect log.lines.size == 2 and log.lines[1].starts_with("usage: demo ")
  log.lines[0]
}

test "a malformed option is refused, with a line on how to use it" {
  arguments = words_of(
    each(
      "egg --most-to-buy -1",
      "egg --most-to-buy few",
      "egg --most-to-buy=",
      "egg --cupboard",
      "--ruled-out --must-use egg",
      "egg --ruled_out rice",
    )
  )

  _ = refusal_of(arguments)
}

test "a name that follows an option is refused, and the message says what to write" {
  arguments = words_of(
    each(
      "bread --ruled-out milk, cheese",
      "bread --ruled-out cheese egg",
      "--ruled-out=cheese bread",
      "rice --cupboard milk butter",
      "--most-to-buy 1 egg",
    )
  )

  message = refusal_of(arguments)
  expect message.contains(arguments[arguments.size - 1])
  expect message.contains("Leftovers come first") and message.contains("joined by commas")
}

test "leftovers come first or after --, and a blank can come anywhere" {
  arguments = each(
    words_of("bread --ruled-out cheese"),
    words_of("--ruled-out cheese -- bread"),
    words_of("bread --ruled-out cheese,"),
    words_of("bread --ruled-out cheese") + [""],
  )

  expect printed_for(arguments).lines() == [
    "French toast: uses bread; needs egg, milk, butter",
    "Panzanella: uses bread; needs tomato, onion, basil, olive oil",
  ]
}

test "after --, even what looks like an option is a leftover" {
  expect printed_for(words_of("-3 --cupboard=-- -- -- --ruled-out")).lines() == [
    "No recipe uses -3.",
    "No recipe uses --.",
    "No recipe uses --ruled-out.",
    "No recipe fits your kitchen.",
  ]
}

test "the help says where leftovers go" {
  expect printed_for(["--help"]).contains("Leftovers come before the first option, or after `--`.")
}

type Option = cupboard | ruled_out | must_use | most_to_buy

// One thing that's typed. The demo can't know whether a name was meant for the option before it.
type Typed = name(Food) | blank(Unseen) | option(Option, Food?) | joined_option(Option, Food?)

fn Option.words(self, food: Food?) -> List<Text> {
  value: Str = if self is :most_to_buy { "2" } else { food?.name else "" }
  ["--{@name.replace("_", "-")}", value]
}

test "only the names before any option, or after --, are ever leftovers" (
  line: List<Typed>,
  after_dashes: List<Food>?,
) {
  var all = List<Text>(), without_strays = List<Text>()
  var on_hand = List<Text>(), options = List<Text>(), strays = List<Text>()
  for typed in line {
    words: List<Text> = match typed {
      :name(food) => [food.name]
      :blank(unseen) => [text_of(unseen)]
      :option(option, food) => option.words(food)
      :joined_option(option, food) => [option.words(food).join("=")]
    }

    all += words
    match typed {
      :name(_) if not options.is_empty() => {
        strays += words
        continue
      }
      :name(_) => on_hand += words
      :blank(_) => {}
      :option(_, _) | :joined_option(_, _) => options += words
    }

    without_strays += words
  }

  var end = List<Text>()
  if after_dashes is some(foods) {
    end.push("--")
    for food in foods { end.push(food.name) }
    on_hand.extend(end[1..])
  }

  if strays.first() is some(stray) { expect refusal_of(all + end).contains(stray) }
  expect printed_for(without_strays + end) == printed_for(on_hand + options)
}

test "an unknown ingredient is pointed out once, in its first spelling" {
  expect printed_for(words_of("--must-use saffron,saffron"))
    == "No recipe uses saffron.\nNo recipe fits your kitchen.\n"
  expect printed_for(words_of("saffron saffrons")) == "No recipe uses saffron.\n"
  expect printed_for(words_of("saffrons --must-use durian,saffron,durian")).lines()
    == ["No recipe uses saffrons.", "No recipe uses durian.", "No recipe fits your kitchen."]
}

table Ingredient | singular: Str   | plural: Str      | is_listed: Bool {
  egg            | "egg"           | "eggs"           | true
  olive_oil      | "olive oil"     | "olive oils"     | true
  saffron        | "saffron"       | "saffrons"       | false
  goji_berry     | "goji berry"    | "goji berries"   | false
  goats_cheese   | "goat's cheese" | "goat's cheeses" | false
}

type Style = plain | capitals | respelled

// One of the many ways to name an ingredient.
data Mention { ingredient: Ingredient, is_plural: Bool, style: Style }

fn Mention.written(self) -> Text {
  name = if @is_plural { @ingredient.plural } else { @ingredient.singular }
  match @style {
    :plain => name
    :capitals => name.upper_ascii()
    :respelled => name.replace(" ", "\u{a0} ").replace("'", "\u{2019}") + "\u{200b}"
  }
}

fn written(mentions: [Mention]) -> List<Text> { mentions.map(each => each.written()) }

// The first mention of each ingredient that no recipe lists.
fn unknown_in(mentions: [Mention]) -> List<Text> {
  var seen = List<Ingredient>(), names = List<Text>()
  for each in mentions {
    if not each.ingredient.is_listed and not seen.has(each.ingredient) {
      names.push(each.written())
    }

    seen.push(each.ingredient)
  }

  names
}

test "each unknown ingredient is pointed out once, before any suggestion" (
  on_hand: List<Mention>,
  must_use: List<Mention>,
  cupboard: List<Mention>,
  ruled_out: List<Mention>,
) {
  arguments = written(on_hand)
    + ["--cupboard={written(cupboard).join(",")}", "--must-use={written(must_use).join(",")}"]
    + written(ruled_out).map(name => "--ruled-out={name}")
  expected = unknown_in(on_hand + must_use).map(name => "No recipe uses {name}.")
    + unknown_in(ruled_out).map(name => "No recipe uses {name}, so that rules out nothing.")

  printed = printed_for(arguments)
  lines = printed.lines().map(line => "{line}")
  expect lines.first_items(expected.size) == expected
  expect lines.count(line => line.starts_with("No recipe uses ")) == expected.size

  // Whatever I ruled out, no suggestion has it.
  for each in ruled_out {
    expect not lines[expected.size..].any(line => line.contains(each.ingredient.singular))
  }
}

test "a ruled-out name that no recipe lists is pointed out, and changes no suggestion" {
  slip = each("chese", "cheese egg", "cheese;egg")
  expect printed_for(["bread", "--ruled-out", slip])
    == "No recipe uses {slip}, so that rules out nothing.\n" + printed_for(["bread"])
}

test "what rules out nothing is pointed out once, in order, and the cupboard isn't" {
  arguments = ["bread", "--ruled-out", "cheese egg"].map(word => "{word}")
    + words_of("--ruled-out Eggs,nuts,NUT --cupboard saffron")
  expect printed_for(arguments).lines() == [
    "No recipe uses cheese egg, so that rules out nothing.",
    "No recipe uses nuts, so that rules out nothing.",
    "Cheese on toast: uses bread; needs cheese",
    "Panzanella: uses bread; needs tomato, onion, basil, olive oil",
  ]
}

test "an unknown name that's both left over and ruled out gets a line of each kind" {
  expect printed_for(words_of("saffron Saffrons cheese --ruled-out saffrons")).lines() == [
    "No recipe uses saffron.",
    "No recipe uses saffrons, so that rules out nothing.",
    "Cheese on toast: uses cheese; needs bread",
  ]
}

test "if the most to buy is given twice, the last counts" {
  expect printed_for(words_of("bread --most-to-buy 0 --most-to-buy 1"))
    == "Cheese on toast: uses bread; needs cheese\n"
  expect printed_for(words_of("bread --most-to-buy 1 --most-to-buy 0"))
    == "No recipe fits your kitchen.\n"
}

test "with only options, it picks its own leftovers" {
  expect printed_for(["--cupboard", "soy sauce", "--most-to-buy", "0"]).lines() == [
    "Egg fried rice: uses rice, egg, cabbage; takes soy sauce from the cupboard; needs nothing else",
    "Egg on rice: uses rice, egg; takes soy sauce from the cupboard; needs nothing else",
  ]
}

test "a leftover isn't split at its commas" {
  expect printed_for(["egg,rice"]) == "No recipe uses egg,rice.\n"
}

test "a dash starts an option, unless it's alone or before a digit or a space" {
  expect refusal_of(["cheese", "-x"]).contains("-x")

  name = each("-3", "-", "- x")
  expect printed_for(["cheese", name])
    == "No recipe uses {name}.\nCheese on toast: uses cheese; needs bread\n"
}
