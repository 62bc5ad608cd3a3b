// Stores the recipes, and expects to get each one back, from the smallest to the largest.
fn expect_kept(recipes: [Recipe]) {
  (words, all_drafts) = drafts.read_all(recipes)
  records = Records.new(recipes, all_drafts, words)
  order = recipes.sorted_indexes((a, b) => a.ingredients.size < b.ingredients.size)
  for number, position in order {
    record = records.get(number)
    ingredients = List.filled_by(record.count, at => "{words.text(record.spelling(at))}")
    expect record.position == position
    expect Recipe { name: record.name(), ingredients } == recipes[position]
  }
}

fn foods(from: Int, count: Size) -> List<Text> { List.filled_by(count, at => "food {from + at}") }

test "any titles are kept" (titles: List<Text>) {
  expect_kept(List.filled_by(titles.size, at => Recipe {
    name: titles[at],
    ingredients: foods(at, at % 3),
  }))
}

test "a recipe can have more ingredients than one or two bytes can count" {
  set_time_limit(120s)
  expect_kept([
    Recipe { name: "Everything", ingredients: foods(0, each(255, 256, 257, 65_536, 65_537)) },
    Recipe { name: "", ingredients: foods(3, 2) },
  ])
}

test "recipes that different cores read are all kept" {
  set_time_limit(120s)
  expect_kept(List.filled_by(draft_size + 300, at => {
    Recipe { name: "dish {at}", ingredients: foods(at / 100, at % 3) }
  }))
}
