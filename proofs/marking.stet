// The terms and lemmas that the proofs in marking.stet use.

part of marking

// A word of a list's marks is right, unless it comes after the first `row_count` rows.
spec fn is_ready(
  lists: Lists,
  rows: [Rows],
  ingredient: Int,
  row_count: Int,
  at: Int,
  word: u16,
) -> Bool {
  opaque

  0 <= ingredient < lists.ingredient_count
    and (at >= row_count * lists.block_count(u32(ingredient))
      or is_mark(lists, rows, lists.of(u32(ingredient)), at, word))
}

spec fn Word.is_valid(self) -> Bool {
  opaque

  @signatures.size == @lists.recipe_count
    and are_signatures(@lists, @rows, @first_row, 0, @signatures)
}

// If one of a list's marks was ready up to this word of rows, it's now ready past it.
spec fn Word.advances(self, ingredient: Int, at: Int, before: u16, after: u16) -> Bool {
  opaque

  if is_ready(@lists, @rows, ingredient, @first_row, at, before) {
    is_ready(@lists, @rows, ingredient, @first_row + rows_per_word, at, after)
  }
}

proof fn turned_is_mark(word: Word, list: BlockList, at: Int, value: u16) {
  spec size = list.lasts.size

  require word.is_valid(),
    0 <= at < rows_per_word * size,
    is_turned(list, word.signatures, at, value)

  claim is_mark(word.lists, word.rows, list, word.first_row * size + at, value)
}

// The signatures are those of the recipes from `first` on.
spec fn are_signatures(
  lists: Lists,
  rows: [Rows],
  first_row: Int,
  first: Int,
  signatures: [u32],
) -> Bool {
  every at, signature in signatures { is_signature(lists, rows, first_row, first + at, signature) }
}

spec fn is_signature(
  lists: Lists,
  rows: [Rows],
  first_row: Int,
  recipe: Int,
  signature: u32,
) -> Bool {
  opaque

  every bit in 0..rows_per_word {
    has_bit(signature, bit) == is_signed(lists, rows, first_row + bit, recipe)
  }
}
