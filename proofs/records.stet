// The terms and lemmas that the proofs in records.stet use.

part of records

spec fn are_packed(bytes: [u8], width: Int, numbers: [Size]) -> Bool {
  bytes.size == numbers.size * width + padding
    and every at, number in numbers { holds(bytes, at * width, width, number) }
}

spec fn are_spellings(bytes: [u8], width: Int, spellings: [u32]) -> Bool {
  every at, spelling in spellings { holds(bytes, at * width, width, spelling) }
}

spec fn size_of(layout: Layout, entry: Entry) -> Int {
  layout.position + (1 + entry.spellings.size) * layout.spelling + entry.title.size
}

spec fn is_record(layout: Layout, bytes: [u8], entry: Entry) -> Bool {
  opaque

  bytes.size == size_of(layout, entry)
    and entry.position < 1 << 32
    and holds(bytes, 0, layout.position, entry.position)
    and holds(bytes, layout.position, layout.spelling, entry.spellings.size)
    and are_spellings(bytes[layout.position + layout.spelling..], layout.spelling, entry.spellings)
    and bytes[bytes.size - entry.title.size..] == entry.title
    and is_utf8(entry.title)
}

spec fn lies_at(layout: Layout, bytes: [u8], start: Int, end: Int, entry: Entry) -> Bool {
  0 <= start <= end <= bytes.size and is_record(layout, bytes[start..end], entry)
}

spec fn are_written(layout: Layout, bytes: [u8], starts: [Size], entries: [Entry]) -> Bool {
  starts.size == entries.size + 1 and every number, entry in entries {
    starts[number + 1] + padding <= bytes.size
      and lies_at(layout, bytes, starts[number], starts[number + 1], entry)
  }
}

spec fn Writer.is_valid(self) -> Bool {
  are_drafts(@words, @all_drafts, @recipes)
    and @recipes.size <= 1 << 32
    and fits(@recipes.size, @layout.position)
    and fits(@words.spelling_count(), @layout.spelling)
}

spec fn Writer.entry_at(self, position: Int) -> Entry {
  opaque

  if 0 <= position < @recipes.size and @all_drafts.get(position / draft_size) is some(draft) {
    Entry {
      position,
      spellings: draft.listed(position % draft_size),
      title: @recipes[position].name.bytes,
    }
  } else {
    Entry { position, spellings: [], title: [] }
  }
}

spec fn Writer.are_starts(self, positions: [u32], starts: [Size]) -> Bool {
  starts.size == positions.size + 1
    and are_bounds(starts, starts[positions.size])
    and every number, position in positions {
      position < @recipes.size
        and starts[number + 1] == starts[number] + size_of(@layout, @entry_at(position))
    }
}

proof fn entry_is_right(writer: Writer, position: Int) {
  require writer.is_valid(), 0 <= position < writer.recipes.size

  spec entry = writer.entry_at(position)
  claim entry.position == position and entry.is_for(writer.words, writer.recipes)
  claim entry.spellings.size == size_at(writer.all_drafts, position)
  claim entry.spellings.size <= writer.words.spelling_count()
  claim every spelling in entry.spellings { spelling < writer.words.spelling_count() }

  pigeonhole_in_range(entry.spellings, spelling => Int(spelling), 0, writer.words.spelling_count())
}

proof fn reads_back(layout: Layout, bytes: [u8], start: Int, end: Int, entry: Entry) {
  require lies_at(layout, bytes, start, end, entry)
  claim end == start + size_of(layout, entry) and 0 <= entry.position < 1 << 32
  claim holds(bytes, start, layout.position, entry.position)
  claim holds(bytes, start + layout.position, layout.spelling, entry.spellings.size)
  claim are_spellings(
    bytes[start + layout.position + layout.spelling..],
    layout.spelling,
    entry.spellings,
  )
  claim bytes[end - entry.title.size..end] == entry.title and is_utf8(entry.title)
}
