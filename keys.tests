// Which names are the same ingredient.

import random
import ./leftovers { Cookbook }
import ./tests/generators { pairs, respelled, spaces }
import ./tests/helpers { names, recipe }
import ./tests/plain { apostrophes, invisibles, plain_key }

// Whether two names have the same key. A cookbook that lists one has to agree, given the other.
fn are_the_same(listed: Str, typed: Str) -> Bool {
  is_same = ingredient_key(listed) == ingredient_key(typed)
  expect Cookbook.new([recipe("Dish", [listed])]).has_ingredient(typed) == is_same
  is_same
}

// Spellings.

test "case, outer space and the encoding of accents don't matter, but a missing accent does" {
  expect are_the_same(" EGG ", "Egg\n") and are_the_same("Jalapeño", "JALAPEN\u{303}O")
  expect not are_the_same("pâté", "pate")
}

test "case is folded in full, by Unicode's default rules" {
  expect are_the_same("Weißkohl", "WEISSKOHL") and are_the_same("αρακάς", "ΑΡΑΚΆΣ")
  expect not are_the_same("ıspanak", "ISPANAK")
}

test "the kind of inner space, and invisible characters, don't matter" {
  expect are_the_same("olive oil", each("olive  oil", "olive\u{a0}oil", "\u{feff}olive oil"))
}

test "an invisible character doesn't part a letter from its accent" {
  expect are_the_same("Jalapeño", "jalapen\u{200b}\u{303}o")
}

test "a space between words can't be left out, or replaced by what isn't space" {
  cookbook = Cookbook.new([recipe("Dressing", ["olive oil"])])
  expect cookbook.suggest(["oliveoil", "olive-oil", "olive\u{200b}oil"]).is_empty()
}

test "no other character is dropped, or read as a space or an apostrophe" {
  cookbook =
    Cookbook.new([recipe("Closed", ["ab"]), recipe("Open", ["a b"]), recipe("Quoted", ["a'b"])])

  // These ranges have all of Unicode's spaces, and most of what's invisible or like an apostrophe.
  for (first, last) in [(0, 0x3200), (0xfe00, 0xffff), (0xe0000, 0xe01ef)] {
    for code in first..=last {
      c = "{Char.of(u32(code)) else panic("none of these is a surrogate")}"
      expected: List<Text> = if invisibles.contains(c) {
        ["Closed"]
      } else if spaces.contains(c) {
        ["Open"]
      } else if apostrophes.contains(c) {
        ["Quoted"]
      } else {
        []
      }

      expect names(cookbook.suggest(["a{c}b"])) == expected
    }
  }
}

// Plurals.

test "a singular and its plural find each other, however they're spelled" (seed: u64) {
  var rng = random.new(seed)
  for (one, many) in pairs {
    expect are_the_same(respelled(edit rng, one), respelled(edit rng, many))
    expect are_the_same(respelled(edit rng, many), respelled(edit rng, one))
  }
}

test "the rule takes each step once, and no accented letter for a plain one" {
  (listed, typed) = each(
    ("leaf", "leaves"),
    ("octopus", "octopuses"),
    ("bas", "bass"),
    ("pat", "pates"),
    ("bath", "bathe"),
    ("chees", "cheese"),
    ("to", "toees"),
    ("ry", "rye"),
    ("vitamin", "vitamin s"),
    ("pi", "pié"),
    ("pi", "pie\u{301}"),
    ("aï", "aïe"),
    ("syri", "syrý"),
    ("kola", "kolaš"),
  )

  expect not are_the_same(listed, typed) and not are_the_same(typed, listed)
}

test "every short name has the key that the plain steps give it" {
  set_time_limit(120s)
  letters: List<Text> = ["", "s", "e", "y", "i", "o", "x", "c", "h", "a", " ", "\u{301}"]
  for a in letters {
    for b in letters {
      for c in letters {
        for d in letters {
          expect ingredient_key(a + b + c + d) == plain_key(a + b + c + d)
        }
      }
    }
  }
}
