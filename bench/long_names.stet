// Indexes and searches for very long names. It fails on a wrong or slow answer, and is meant to be
// built for Node, where reading a string that's still growing copies it.

import leftovers { Cookbook, Recipe }

fn is_quick_on_a_megabyte() -> Bool {
  listed = "two eggs ".repeat(100_000)
  typed = "two eggs  ".repeat(100_000)

  start = Clock.monotonic()
  found = Cookbook.new([Recipe { name: "Dish", ingredients: ["rice", listed] }]).suggest([typed])
  elapsed = Clock.monotonic() - start

  is_right = found is [dinner] and dinner.missing == ["rice"]
  Console.print("A megabyte with doubled spaces: {elapsed}{if is_right { "" } else { ", WRONG" }}")
  is_right and elapsed < 5s
}

// There's one of each kind of character that reading a name treats in its own way.
table Kind      | sample: Str {
  letter        | "A"
  space         | " "
  other_space   | "\u{a0}"
  invisible     | "\u{200b}"
  apostrophe    | "\u{2019}"
  accented      | "É"
  loose_accents | "\u{301}\u{323}"
  sharp_s       | "ß"
  hangul        | "한"
  emoji         | "🥚"
}

const long_size = 1 << 18
const part_count = 64

// A busy machine can spoil a timing, so only a name that's slow in every round fails.
const rounds = 3

// Each name is read in a recipe, and again in a search, which spells it in another way.
fn time_to_read(piece: Str, size: Size, count: Size) -> Duration {
  names = List.filled_by(count, at => "{at}{piece.repeat(size / piece.size)}s")
  typed = names.map(name => "{name} ")

  start = Clock.monotonic()
  found = Cookbook.new([Recipe { name: "Dish", ingredients: names }]).suggest(typed)
  if not (found is [dinner] and dinner.uses.size == count) { panic("a long name wasn't found") }
  Clock.monotonic() - start
}

// If time is in step with length, one long name takes as long as the same text in many parts.
fn is_in_step(piece: Str) -> Bool {
  for _ in 0..rounds {
    in_parts = time_to_read(piece, long_size / part_count, part_count)
    if time_to_read(piece, long_size, 1) <= in_parts * 4 + 100ms { return true }
  }

  false
}

fn main() -> u8 {
  var has_passed = is_quick_on_a_megabyte()
  for at, first in Kind.all {
    for second in Kind.all[at..] {
      if not is_in_step(first.sample + second.sample) {
        Console.print("TOO SLOW: a long name that repeats {first} and {second}")
        has_passed = false
      }
    }
  }

  if has_passed { 0 } else { 1 }
}
