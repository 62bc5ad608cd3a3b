// Makes up names, recipes and searches for the tests that draw their inputs.

import leftovers { Kitchen, Recipe }
import random
import unicode
import ./helpers { recipe }
import ./plain { apostrophes, invisibles }

// Every character with Unicode's property White_Space.
pub const spaces = "\t\n\u{b}\u{c}\r \u{85}\u{a0}\u{1680}\u{2000}\u{2001}\u{2002}\u{2003}\u{2004}"
  + "\u{2005}\u{2006}\u{2007}\u{2008}\u{2009}\u{200a}\u{2028}\u{2029}\u{202f}\u{205f}\u{3000}"

// Singulars and plurals that the rule matches.
pub const pairs: List<(Text, Text)> = [
  ("egg", "eggs"),
  ("tomato", "tomatoes"),
  ("peach", "peaches"),
  ("berry", "berries"),
  ("cookie", "cookies"),
  ("chilli", "chillies"),
  ("radish", "radishes"),
  ("cake mix", "cake mixes"),
  ("cress", "cresses"),
  ("quiche", "quiches"),
  ("turkey", "turkeys"),
  ("pepper", "peppers"),
  ("pâté", "pâtés"),
]

fn one_of(edit rng: random.Rng, choices: Str) -> Text {
  "{rng.choice(choices.char_list()) else panic("there are choices")}"
}

// Usually nothing, but sometimes a few of the choices.
fn noise(edit rng: random.Rng, choices: Str, chance: F64) -> Text {
  var text = ""
  while rng.chance(chance) { text.add(one_of(edit rng, choices)) }
  text
}

// Writes a name in another way that looks the same, with anything from no changes to many.
pub fn respelled(edit rng: random.Rng, name: Str) -> Text {
  chance = 0.6 * rng.float().powi(2)
  encoded = if rng.chance(0.5) { unicode.nfd(name) } else { unicode.nfc(name) }
  cased = if rng.chance(0.3) { unicode.upper(encoded) } else { encoded }

  var text = noise(edit rng, spaces + invisibles, chance)
  for c in cased.chars {
    text.add(match c {
      ' ' if rng.chance(0.5) => one_of(edit rng, spaces)
      '\'' => one_of(edit rng, apostrophes)
      else => "{c}"
    })

    if c == ' ' { text.add(noise(edit rng, spaces + invisibles, chance)) }
    text.add(noise(edit rng, invisibles, chance))
  }

  text + noise(edit rng, spaces + invisibles, chance)
}

// Up to `most` foods out of `food_count`, with repeats, other spellings and perhaps some blanks.
// Low numbers are far more common.
pub fn random_names(edit rng: random.Rng, most: Size, food_count: Size) -> List<Text> {
  var list = List.filled_by(rng.below(most + 1), _ => {
    "{if rng.chance(0.2) { "Food" } else { "food" }} {rng.below(1 + rng.below(food_count))}"
  })

  while rng.chance(0.3) { list.insert(rng.below(list.size + 1), "") }
  list.map(name => if rng.chance(0.1) { respelled(edit rng, name) } else { name })
}

pub fn random_recipes(
  edit rng: random.Rng,
  count: Size,
  most: Size,
  food_count: Size,
) -> List<Recipe> {
  List.filled_by(count, at => recipe("dish {at}", random_names(edit rng, most, food_count)))
}

pub data Trial { recipes: List<Recipe>, leftovers: List<Text>, limit: Size, kitchen: Kitchen }

// With few foods there are many ties, and with many there are names that no recipe lists.
pub fn random_trial(edit rng: random.Rng) -> Trial {
  foods = 4 << rng.below(7)
  Trial {
    recipes: random_recipes(edit rng, rng.below(120), 9, foods),
    leftovers: random_names(edit rng, 2 << rng.below(7), foods),
    limit: rng.below(4 << rng.below(6)),
    kitchen: Kitchen {
      cupboard: random_names(edit rng, 1 << rng.below(8), foods),
      ruled_out: random_names(edit rng, rng.below(4), 2 * foods),
      must_use: random_names(edit rng, rng.below(4), 1 + rng.below(8)),
      most_to_buy: if rng.chance(0.5) { rng.below(5) } else { none },
    },
  }
}
