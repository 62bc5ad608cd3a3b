import system { FakeEnv, FakeStdout }

fn printed_for(arguments: [Text]) -> Text {
  var stdout = FakeStdout.new()
  with Console = edit stdout, Env = FakeEnv { arguments } { main() }
  stdout.out.utf8_lossy()
}

test "the recipe that uses everything comes first" {
  expect printed_for(["cabbage", "egg", "rice"])
    .starts_with("Egg fried rice: uses rice, egg, cabbage; needs soy sauce\nEgg on rice: ")
}

test "an unknown leftover is pointed out" {
  expect printed_for(["durian", "cheese", "bread"]).starts_with(
    "No recipe uses durian.\nCheese on toast: uses bread, cheese; needs nothing else\n"
  )
}

test "a blank leftover isn't spoken of" {
  expect printed_for([each("", " \u{200b}"), "cheese"])
    == "Cheese on toast: uses cheese; needs bread\n"
}
