import system { FakeEnv, FakeStdout }

fn printed_for(arguments: [Text]) -> Text {
  var stdout = FakeStdout.new()
  with Console = edit stdout, Env = FakeEnv { arguments } { main() }
  stdout.out.utf8_lossy()
}

test "the recipe that uses everything comes first" {
  expect printed_for(["cabbage", "egg", "rice"])
    .starts_with("Egg fried rice: uses rice, egg, cabbage; needs soy sauce\nEgg on rice: ")
}

test "an unknown leftover is pointed out" {
  expect printed_for(["durian", "cheese", "bread"]).starts_with(
    "No recipe uses durian.\nCheese on toast: uses bread, cheese; needs nothing else\n"
  )
}

test "a blank leftover isn't spoken of" {
  expect printed_for([each("", " \u{200b}"), "cheese"])
    == "Cheese on toast: uses cheese; needs bread\n"
}

type Food = cheese | egg | rice | durian

type Unseen =
  | space
  | tab
  | no_break_space
  | byte_order_mark
  | zero_width_space
  | word_joiner
  | soft_hyphen

type Argument = food(Food) | blank(List<Unseen>)

table text_of(unseen: Unseen) -> Str {
  :space            => " "
  :tab              => "\t"
  :no_break_space   => "\u{a0}"
  :byte_order_mark  => "\u{feff}"
  :zero_width_space => "\u{200b}"
  :word_joiner      => "\u{2060}"
  :soft_hyphen      => "\u{ad}"
}

test "blank arguments never change what's printed" (arguments: List<Argument>) {
  var all = List<Text>(), foods = List<Text>()
  for argument in arguments {
    match argument {
      :food(food) => {
        all.push(food.name)
        foods.push(food.name)
      }
      :blank(parts) => all.push(parts.map(each => text_of(each)).join(""))
    }
  }

  expect printed_for(all) == printed_for(foods)
}

test "an invisible character that counts isn't taken for a blank" {
  expect printed_for(["\u{200d}"]) == "No recipe uses \u{200d}.\n"
}
