import system { FakeStdout }

fn printed_for(on_hand: [Text]) -> Text {
  var stdout = FakeStdout.new()
  with Console = edit stdout { print_suggestions(on_hand) }
  stdout.out.utf8_lossy()
}

test "the recipe that uses everything comes first" {
  expect printed_for(["cabbage", "egg", "rice"])
    .starts_with("Egg fried rice: uses rice, egg, cabbage; needs soy sauce\nEgg on rice: ")
}

test "an unknown leftover is pointed out" {
  expect printed_for(["durian", "cheese", "bread"]).starts_with(
    "No recipe uses durian.\nCheese on toast: uses bread, cheese; needs nothing else\n"
  )
}
