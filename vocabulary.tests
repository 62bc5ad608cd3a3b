fn vocabulary_of(names: [Text]) -> Vocabulary {
  var vocabulary = Vocabulary.new()
  for name in names { _ = vocabulary.add(name) }
  vocabulary
}

test "names with the same key share an ingredient's number" {
  vocabulary = vocabulary_of(["egg", "Jalapeño", " EGG "])
  expect vocabulary.ingredient_count() == 2
  expect vocabulary.find("Egg\n") == 0
  expect vocabulary.find("JALAPEN\u{303}O") == 1
  expect vocabulary.find("eggs") == 0 and vocabulary.find("jalapeno") is none
}

test "each spelling is kept, without its outer space" {
  var vocabulary = Vocabulary.new()
  lower = vocabulary.add("egg") else panic("it isn't blank")
  upper = vocabulary.add(" Egg ") else panic("it isn't blank")
  expect vocabulary.text(lower) == "egg" and vocabulary.text(upper) == "Egg"
  expect vocabulary.ingredient(lower) == vocabulary.ingredient(upper)
  expect vocabulary.add(" Egg ") == upper
}

test "a blank name isn't an ingredient" {
  var vocabulary = Vocabulary.new()
  expect vocabulary.add(each("", " \t", "\u{a0}", "\u{200b} \u{ad}")) is none
  expect vocabulary.ingredient_count() == 0 and vocabulary.find("") is none
}

test "names are found in rising order, once each" {
  vocabulary = vocabulary_of(["egg", "rice", "cabbage"])
  expect vocabulary.find_all(["cabbage", "truffle", "egg", "Cabbage"]) == [0, 2]
}

test "ingredients can be numbered again, from the most used" {
  var vocabulary = vocabulary_of(["egg", "rice", "Egg", "salt"])
  vocabulary.number_by_count([2, 1, 5])
  expect ["salt", "egg", "EGG", "rice"].map(name => vocabulary.find(name)) == [0, 1, 1, 2]
  expect vocabulary.ingredient(Spelling(2)) == 1
}
