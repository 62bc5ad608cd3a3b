import system { FakeEnv, FakeLog, FakeStdout }

// Splits a command line at its spaces, as a shell would. What's in double quotes is one word.
fn words_of(line: Str) -> List<Text> {
  var words = List<Text>()
  for at, part in line.split('"').list() {
    if at % 2 == 1 { words.push(part) } else { words += part.words().map(word => "{word}") }
  }

  words
}

fn quoted(word: Str) -> Text { "\"{word}\"" }

fn printed_for(line: Str) -> Text {
  arguments = words_of(line)
  var stdout = FakeStdout.new()
  with Console = edit stdout, Env = FakeEnv { arguments } { expect main() == 0 }
  stdout.out.utf8_lossy()
}

// Checks that nothing is suggested and the usage line is shown, and returns the message before it.
fn refusal_of(line: Str) -> Text {
  arguments = words_of(line)
  var stdout = FakeStdout.new(), log = FakeLog.new()
  with Console = edit stdout, Log = edit log, Env = FakeEnv { arguments } { expect main() == 2 }
  expect stdout.out.is_empty()
  expect log.lines.size == 2 and log.lines[1].starts_with("usage: demo ")
  log.lines[0]
}

// Leftovers.

test "the recipe that uses everything comes first" {
  expect printed_for("cabbage egg rice")
    .starts_with("Egg fried rice: uses rice, egg, cabbage; needs soy sauce\nEgg on rice: ")
}

test "plurals find the recipes that list singulars" {
  printed = printed_for("tomatoes potatoes onions")
  expect printed.lines().map(line => line.cut(':').0)
    == ["Spanish omelette", "Cabbage rolls", "Panzanella", "Bubble and squeak", "Omurice"]
}

test "a leftover isn't split at its commas" {
  expect printed_for("egg,rice") == "No recipe uses egg,rice.\n"
}

test "a blank leftover isn't spoken of" {
  expect printed_for("{quoted(each("", " \u{200b}"))} cheese")
    == "Cheese on toast: uses cheese; needs bread\n"
}

test "an invisible character that counts isn't taken for a blank" {
  expect printed_for("\u{200d}") == "No recipe uses \u{200d}.\n"
}

test "with only options, it picks its own leftovers" {
  expect printed_for(`--cupboard "soy sauce" --most-to-buy 0`).lines() == [
    "Egg fried rice: uses rice, egg, cabbage; takes soy sauce from the cupboard; needs nothing else",
    "Egg on rice: uses rice, egg; takes soy sauce from the cupboard; needs nothing else",
  ]
}

test "it picks no leftovers if something must be used" {
  expect printed_for("--must-use bread") == printed_for("bread")
}

// Options.

test "all four options can be given together" {
  line = "egg --cupboard milk,butter --ruled-out cheese --must-use bread --most-to-buy 1"
  expect printed_for(line)
    == "French toast: uses bread, egg; takes milk, butter from the cupboard; needs nothing else\n"
}

test "names can be split by commas, or the option repeated" {
  line = each(`bread --ruled-out "egg, Olive oil"`, `bread --ruled-out=egg --ruled-out "olive oil"`)
  expect printed_for(line) == "Cheese on toast: uses bread; needs cheese\n"
}

test "if the most to buy is given twice, the last counts" {
  expect printed_for("bread --most-to-buy 0 --most-to-buy 1")
    == "Cheese on toast: uses bread; needs cheese\n"
  expect printed_for("bread --most-to-buy 1 --most-to-buy 0") == "No recipe fits your kitchen.\n"
}

test "it says so when nothing fits" {
  line = each("--most-to-buy 0", "cheese --ruled-out bread", "--must-use cheese,rice")
  expect printed_for(line) == "No recipe fits your kitchen.\n"
}

test "an option with only blank names changes nothing" {
  option = each("--cupboard", "--ruled-out", "--must-use")
  leftover = quoted(each("", "cheese", "durian"))
  blanks = quoted(each("", " ,\u{200b}"))
  expect printed_for("{leftover} {option} {blanks}") == printed_for(leftover)
}

// What's refused, and where leftovers may go.

test "a malformed option is refused, with a line on how to use it" {
  line = each(
    "egg --most-to-buy -1",
    "egg --most-to-buy few",
    "egg --most-to-buy=",
    "egg --cupboard",
    "--ruled-out --must-use egg",
    "egg --ruled_out rice",
  )

  _ = refusal_of(line)
}

test "a name that follows an option is refused, and the message says what to write" {
  (line, stray) = each(
    ("bread --ruled-out milk, cheese", "cheese"),
    ("bread --ruled-out cheese egg", "egg"),
    ("--ruled-out=cheese bread", "bread"),
    ("rice --cupboard milk butter", "butter"),
    ("--most-to-buy 1 egg", "egg"),
  )

  message = refusal_of(line)
  expect message.contains(stray)
  expect message.contains("Leftovers come first") and message.contains("joined by commas")
}

test "leftovers come first or after --, and a blank can come anywhere" {
  line = each(
    "bread --ruled-out cheese",
    "--ruled-out cheese -- bread",
    "bread --ruled-out cheese,",
    `bread --ruled-out cheese ""`,
  )

  expect printed_for(line).lines() == [
    "French toast: uses bread; needs egg, milk, butter",
    "Panzanella: uses bread; needs tomato, onion, basil, olive oil",
  ]
}

test "a dash starts an option, unless it's alone or before a digit or a space" {
  expect refusal_of("cheese -x").contains("-x")

  name = each("-3", "-", "- x")
  expect printed_for("cheese {quoted(name)}")
    == "No recipe uses {name}.\nCheese on toast: uses cheese; needs bread\n"
}

test "after --, even what looks like an option is a leftover" {
  expect printed_for("-3 --cupboard=-- -- -- --ruled-out").lines() == [
    "No recipe uses -3.",
    "No recipe uses --.",
    "No recipe uses --ruled-out.",
    "No recipe fits your kitchen.",
  ]
}

test "the help says where leftovers go" {
  expect printed_for("--help").contains("Leftovers come before the first option, or after `--`.")
}

// Names that no recipe lists.

test "an unknown leftover is pointed out" {
  expect printed_for("durian cheese bread").starts_with(
    "No recipe uses durian.\nCheese on toast: uses bread, cheese; needs nothing else\n"
  )
}

test "something unknown that must be used is pointed out once" {
  expect printed_for("{each("egg", "durian")} --must-use durian")
    == "No recipe uses durian.\nNo recipe fits your kitchen.\n"
}

test "an unknown ingredient is pointed out once, in its first spelling" {
  expect printed_for("--must-use saffron,saffron")
    == "No recipe uses saffron.\nNo recipe fits your kitchen.\n"
  expect printed_for("saffron saffrons") == "No recipe uses saffron.\n"
  expect printed_for("saffrons --must-use durian,saffron,durian").lines()
    == ["No recipe uses saffrons.", "No recipe uses durian.", "No recipe fits your kitchen."]
}

test "a ruled-out name that no recipe lists is pointed out, and changes no suggestion" {
  slip = each("chese", "cheese egg", "cheese;egg")
  expect printed_for("bread --ruled-out {quoted(slip)}")
    == "No recipe uses {slip}, so that rules out nothing.\n" + printed_for("bread")
}

test "what rules out nothing is pointed out once, in order, and the cupboard isn't" {
  line = `bread --ruled-out "cheese egg" --ruled-out Eggs,nuts,NUT --cupboard saffron`
  expect printed_for(line).lines() == [
    "No recipe uses cheese egg, so that rules out nothing.",
    "No recipe uses nuts, so that rules out nothing.",
    "Cheese on toast: uses bread; needs cheese",
    "Panzanella: uses bread; needs tomato, onion, basil, olive oil",
  ]
}

test "an unknown name that's both left over and ruled out gets a line of each kind" {
  expect printed_for("saffron Saffrons cheese --ruled-out saffrons").lines() == [
    "No recipe uses saffron.",
    "No recipe uses saffrons, so that rules out nothing.",
    "Cheese on toast: uses cheese; needs bread",
  ]
}

// Random command lines.

table Food     | singular: Str   | plural: Str      | is_listed: Bool {
  cheese       | "cheese"        | "cheeses"        | true
  egg          | "egg"           | "eggs"           | true
  rice         | "rice"          | "rices"          | true
  olive_oil    | "olive oil"     | "olive oils"     | true
  durian       | "durian"        | "durians"        | false
  saffron      | "saffron"       | "saffrons"       | false
  goji_berry   | "goji berry"    | "goji berries"   | false
  goats_cheese | "goat's cheese" | "goat's cheeses" | false
}

type Style = plain | capitals | respelled

// One of the many ways to name a food.
data Mention { food: Food, is_plural: Bool, style: Style }

fn Mention.written(self) -> Text {
  name = if @is_plural { @food.plural } else { @food.singular }
  match @style {
    :plain => name
    :capitals => name.upper_ascii()
    :respelled => name.replace(" ", "\u{a0} ").replace("'", "\u{2019}") + "\u{200b}"
  }
}

table Unseen       | character: Str {
  space            | " "
  tab              | "\t"
  no_break_space   | "\u{a0}"
  byte_order_mark  | "\u{feff}"
  zero_width_space | "\u{200b}"
  word_joiner      | "\u{2060}"
  soft_hyphen      | "\u{ad}"
}

type Name = food(Mention) | blank(List<Unseen>)

fn Name.typed(self) -> Text {
  quoted(match self {
    :food(mention) => mention.written()
    :blank(parts) => parts.map(each => each.character).join("")
  })
}

type Option = cupboard | ruled_out | must_use | most_to_buy

// The value is the next word, unless it's joined to the option by "=".
fn Option.typed(self, mentions: [Mention], is_joined: Bool = true) -> Text {
  flag = "--{@name.replace("_", "-")}"
  value: Text = if self is :most_to_buy {
    "2"
  } else {
    mentions.map(each => each.written()).join(",")
  }

  if is_joined { quoted("{flag}={value}") } else { "{flag} {quoted(value)}" }
}

fn typed_names(mentions: [Mention]) -> List<Text> { mentions.map(each => Name.food(each).typed()) }

test "blank arguments never change what's printed" (names: List<Name>) {
  foods = names.filter(name => name is :food(_))
  expect printed_for(names.map(name => name.typed()).join(" "))
    == printed_for(foods.map(name => name.typed()).join(" "))
}

// The demo can't know whether a name was meant for the option before it.
type Argument = name(Name) | option(Option, Mention?, Bool)

test "only the names before any option, or after --, are ever leftovers" (
  arguments: List<Argument>,
  after_dashes: List<Mention>?,
) {
  var all = List<Text>(), without_strays = List<Text>()
  var leftovers = List<Text>(), options = List<Text>(), strays = List<Mention>()
  for argument in arguments {
    typed = match argument {
      :name(name) => name.typed()
      :option(option, some(mention), is_joined) => option.typed([mention], is_joined)
      :option(option, none, is_joined) => option.typed([], is_joined)
    }

    all.push(typed)
    match argument {
      :name(:food(mention)) if not options.is_empty() => {
        strays.push(mention)
        continue
      }
      :name(:food(_)) => leftovers.push(typed)
      :name(:blank(_)) => {}
      :option(_, _, _) => options.push(typed)
    }

    without_strays.push(typed)
  }

  var end = List<Text>()
  if after_dashes is some(mentions) {
    end.push("--")
    end += typed_names(mentions)
    leftovers += typed_names(mentions)
  }

  if strays.first() is some(stray) {
    // The message puts quotes around a name that has a space.
    message = refusal_of((all + end).join(" ")).replace("\"", "")
    expect message.starts_with("demo: {stray.written()} follows an option.")
  }

  expect printed_for((without_strays + end).join(" "))
    == printed_for((leftovers + options).join(" "))
}

// The first mention of each food that no recipe lists.
fn unknown_in(mentions: [Mention]) -> List<Text> {
  var seen = List<Food>(), names = List<Text>()
  for each in mentions {
    if not each.food.is_listed and not seen.has(each.food) { names.push(each.written()) }
    seen.push(each.food)
  }

  names
}

test "each unknown ingredient is pointed out once, before any suggestion" (
  leftovers: List<Mention>,
  must_use: List<Mention>,
  cupboard: List<Mention>,
  ruled_out: List<Mention>,
) {
  typed = typed_names(leftovers)
    + [Option.cupboard.typed(cupboard), Option.must_use.typed(must_use)]
    + ruled_out.map(each => Option.ruled_out.typed([each]))
  expected = unknown_in(leftovers + must_use).map(name => "No recipe uses {name}.")
    + unknown_in(ruled_out).map(name => "No recipe uses {name}, so that rules out nothing.")

  printed = printed_for(typed.join(" "))
  lines = printed.lines().map(line => "{line}")
  expect lines.first_items(expected.size) == expected
  expect lines.count(line => line.starts_with("No recipe uses ")) == expected.size

  // Whatever I ruled out, no suggestion has it.
  for each in ruled_out {
    expect not lines[expected.size..].any(line => line.contains(each.food.singular))
  }
}
