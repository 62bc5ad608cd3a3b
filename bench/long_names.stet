// Indexes and searches for very long names. It fails on a wrong or slow answer, and is meant to be
// built for Node, where reading a string that's still growing copies it.

import leftovers { Cookbook, Recipe }

fn is_quick_on_a_megabyte() -> Bool {
  listed = "two eggs ".repeat(100_000)
  typed = "two eggs  ".repeat(100_000)

  start = Clock.monotonic()
  found = Cookbook.new([Recipe { name: "Dish", ingredients: ["rice", listed] }]).suggest([typed])
  elapsed = Clock.monotonic() - start

  is_right = found is [dinner] and dinner.missing == ["rice"]
  Console.print("A megabyte with doubled spaces: {elapsed}{if is_right { "" } else { ", WRONG" }}")
  is_right and elapsed < 5s
}

fn main() -> u8 {
  if is_quick_on_a_megabyte() { 0 } else { 1 }
}
