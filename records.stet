// Stores what a suggestion says about each recipe, in one run of bytes for each.
//
// A recipe's number is its place here, and recipes with fewer ingredients come first. Both searches
// rely on that. With no cupboard, of two recipes that use as many leftovers, the one with the lower
// number is never missing more, so a search of leftovers alone needn't look at their sizes. With a
// cupboard it may be, so a search with a kitchen reads the sizes. It only relies on no later recipe
// being shorter.

part proofs/records

import parallel
import ./arranging { comes_first, size_at }
import ./bounds { are_bounds, in_memory }
import ./drafts { Draft, are_drafts, draft_size }
import ./leftovers { Recipe }
import ./packing { Width, fits, holds, load, padding, store, width_for }
import ./rules { needs }
import ./vocabulary { Spelling, Vocabulary, are_spelled }

// A record has the recipe's position in the collection, its count of spellings, those, and its
// title. The count is as wide as a spelling.
data Layout { position: Width, spelling: Width }

// What a record says.
pub spec data Entry { position: Int, spellings: List<u32>, title: List<u8> }

pub type Records {
  pub readonly count: Size,
  layout: Layout,
  bytes: List<u8>,
  start_width: Width,
  starts: List<u8>,
  pub readonly entries: ProofOnly<List<Entry>>,
  plain_starts: ProofOnly<List<Size>>,
}
  claim @count == @entries.size and are_packed(@starts, @start_width, @plain_starts)
  claim are_written(@layout, @bytes, @plain_starts, @entries)

// A record's parts, which it borrows.
pub type Record {
  pub readonly position: Size,
  pub readonly count: Size,
  width: Width,
  spellings_on: [u8],
  title: [u8],
  pub readonly entry: ProofOnly<Entry>,
}
  claim @position == @entry.position and @count == @entry.spellings.size
  claim @title == @entry.title and is_utf8(@title)
  claim are_spellings(@spellings_on, @width, @entry.spellings)
  claim @count * @width + padding <= @spellings_on.size

// Each recipe has one entry, which says what it needs. Those that need less come first, and then
// those that come earlier in the collection.
pub spec fn are_entries(words: Vocabulary, entries: [Entry], recipes: [Recipe]) -> Bool {
  entries.size == recipes.size
    and (every number, entry in entries {
      entry.is_for(words, recipes) and every lower in 0..number { entries[lower].is_before(entry) }
    })
    and every position in 0..recipes.size {
      any entry in entries { entry.position == position }
    }
}

pub spec fn Entry.is_for(self, words: Vocabulary, recipes: [Recipe]) -> Bool {
  0 <= @position < recipes.size
    and @title == recipes[@position].name.bytes
    and are_spelled(words, @spellings, needs(recipes[@position].ingredients))
}

pub spec fn Entry.is_before(self, other: Entry) -> Bool {
  @spellings.size < other.spellings.size
    or @spellings.size == other.spellings.size and @position < other.position
}

// The entries are in the order of their numbers, and no two have the same position.
pub spec fn are_arranged(entries: [Entry]) -> Bool {
  every number, entry in entries {
    every lower in 0..number {
      entries[lower].is_before(entry) and entries[lower].position != entry.position
    }
  }
}

// A core writes this many records at a time.
const records_per_job = 1 << 13

// All that the records are written from.
data Writer { recipes: [Recipe], all_drafts: [Draft], words: read Vocabulary, layout: Layout }

internal fn Records.new(recipes: [Recipe], all_drafts: [Draft], words: Vocabulary) -> Records {
  require recipes.size <= 1 << 32
  proved require are_drafts(words, all_drafts, recipes)
  claim are_entries(words, result.entries, recipes)

  layout = Layout { position: width_for(recipes.size), spelling: width_for(words.spelling_count()) }
  writer = Writer { recipes, all_drafts, words, layout }
  positions = arranging.positions_by_size(all_drafts, recipes.size)
  starts = writer.lay_out(positions)
  total = starts[recipes.size]
  var bytes = List.filled(total + padding, u8(0))
  writer.write_all(positions, starts, edit bytes[..total])

  spec entries = positions.map(position => writer.entry_at(position))
  prove every number, entry in entries {
    entry.position == positions[number]
      and entry.is_for(words, recipes)
      and entry.spellings.size == size_at(all_drafts, positions[number])
  } by {
    entry_is_right(writer, positions[number])
  }

  prove every position in 0..recipes.size {
    any entry in entries { entry.position == position }
  }

  start_width = width_for(total)
  Records {
    count: recipes.size,
    layout,
    bytes,
    start_width,
    starts: pack(starts, start_width),
    entries: proof_only(entries),
    plain_starts: proof_only(starts),
  }
}

pub inline fn Records.get(self, number: Size) -> Record {
  require number < @count
  claim never panics
  claim identical(result.entry, @entries[number])

  spec entry = @entries[number]
  (start, end) = (@start_of(number), @start_of(number + 1))
  proof reads_back(@layout, @bytes, start, end, entry)
  count = Int(load(@bytes, start + @layout.position, @layout.spelling))
  Record {
    position: Int(load(@bytes, start, @layout.position)),
    count,
    width: @layout.spelling,
    spellings_on: @bytes[start + @layout.size_before_title(0)..],
    title: @bytes[start + @layout.size_before_title(count)..end],
    entry: proof_only(entry),
  }
}

// Starts fetching some records from memory, so that their waits overlap.
internal fn Records.prefetch(self, numbers: [u32]) {
  proved require every number in numbers { number < @count }

  for number in numbers { @starts.prefetch(number * @start_width) }
  for number in numbers {
    @bytes.prefetch(@start_of(number))
    @bytes.prefetch(@start_of(Int(number) + 1))
  }
}

pub inline fn Record.spelling(self, at: Size) -> Spelling {
  require at < @count
  claim never panics
  claim u32(result) == @entry.spellings[at]

  Spelling(u32(load(@spellings_on, at * @width, @width)))
}

pub fn Record.name(self) -> Str {
  claim never panics
  claim result.bytes == @entry.title

  @title.utf8() else never
}

inline fn Records.start_of(self, number: Size) -> Size {
  require number <= @count
  claim never panics
  claim result == @plain_starts[number]

  prove holds(@starts, number * @start_width, @start_width, @plain_starts[number])
  Int(load(@starts, number * @start_width, @start_width))
}

inline fn Layout.size_before_title(self, count: Size) -> Size {
  @position + (1 + count) * @spelling
}

fn pack(numbers: [Size], width: Width) -> List<u8> {
  proved require every number in numbers { fits(number, width) }
  claim are_packed(result, width, numbers)

  var bytes = List.filled(numbers.size * width + padding, u8(0))
  for at, number in numbers { store(edit bytes, at * width, width, u64(number)) }

  bytes
}

// Returns where each record starts, and then where they all end.
fn Writer.lay_out(self, positions: [u32]) -> List<Size> {
  proved require @is_valid() and every position in positions { position < @recipes.size }
  claim @are_starts(positions, result) and result[0] == 0

  var starts: List<Size> = [0]
  starts.reserve_exact(positions.size + 1)
  for number, position in positions {
    invariant @are_starts(positions[..number], starts) and starts[0] == 0

    if positions.get(number + 16) is some(later) {
      @all_drafts[later / draft_size].prefetch_outline(later % draft_size)
    }

    outline = @all_drafts[position / draft_size].outlines[position % draft_size]
    proof entry_is_right(self, position)
    size = @layout.size_before_title(outline.count) + outline.title_size
    starts.push(in_memory(starts[number] + size))
  }

  starts
}

// Writes every record, on all cores.
fn Writer.write_all(self, positions: [u32], starts: [Size], edit out: [u8]) {
  proved require @is_valid()
    and @are_starts(positions, starts)
    and starts[positions.size] == out.size
  claim every number, position in positions {
    lies_at(@layout, out, starts[number], starts[number + 1], @entry_at(position))
  }

  job_count = positions.size.ceil_div(records_per_job)
  firsts = List.filled_by(job_count + 1, job => Size(min(job * records_per_job, positions.size)))
  edges = firsts.map(first => Int(starts[first]))
  prove every job in 0..firsts.size { edges[job] == starts[firsts[job]] }
  parallel.parts(edit out, edges, (job, edit part) => {
    invariant every number in 0..firsts[job] {
      lies_at(@layout, out, starts[number], starts[number + 1], @entry_at(positions[number]))
    }

    @write_some(positions, starts, firsts[job], firsts[job + 1], edit part)
  })
}

// Writes the records in `from..to`, which are all of `out`.
fn Writer.write_some(self, positions: [u32], starts: [Size], from: Size, to: Size, edit out: [u8]) {
  proved require @is_valid() and @are_starts(positions, starts) and from <= to <= positions.size
  proved require out.size == starts[to] - starts[from]
  claim every number in from..to {
    lies_at(
      @layout,
      out,
      starts[number] - starts[from],
      starts[number + 1] - starts[from],
      @entry_at(positions[number]),
    )
  }

  for next in from..to {
    @prefetch_after(positions, next)
    position = positions[next]
    proof entry_is_right(self, position)
    spellings = @all_drafts[position / draft_size].spellings_of(position % draft_size)

    write_record(
      @layout,
      position,
      spellings,
      @recipes[position].name,
      edit out[starts[next] - starts[from]..],
    )
  }
}

// Recipes of one size lie far apart, so each is fetched ahead, in two steps.
inline fn Writer.prefetch_after(self, positions: [u32], number: Size) {
  proved require @is_valid() and every position in positions { position < @recipes.size }

  if positions.get(number + 16) is some(later) {
    @recipes.prefetch(later)
    @all_drafts[later / draft_size].prefetch_outline(later % draft_size)
  }

  if positions.get(number + 8) is some(soon) {
    @recipes[soon].name.bytes.prefetch(0)
    @all_drafts[soon / draft_size].prefetch_spellings(soon % draft_size)
  }
}

// Writes a record at the start of `out`. It may write zeros after it.
inline fn write_record(
  layout: Layout,
  position: u32,
  spellings: [u32],
  title: Str,
  edit out: [u8],
) {
  spec entry = Entry { position, spellings, title: title.bytes }

  proved require size_of(layout, entry) <= out.size
  proved require fits(position, layout.position) and fits(spellings.size, layout.spelling)
  proved require every spelling in spellings { fits(spelling, layout.spelling) }
  claim lies_at(layout, out, 0, size_of(layout, entry), entry)

  width = layout.spelling
  store(edit out, 0, layout.position, position)
  store(edit out, layout.position, width, u64(spellings.size))
  first = layout.size_before_title(0)
  write_spellings(spellings, width, edit out[first..])
  end = layout.size_before_title(spellings.size)
  out[end..end + title.size].copy_from(title)
}

inline fn write_spellings(spellings: [u32], width: Width, edit out: [u8]) {
  proved require spellings.size * width <= out.size
  proved require every spelling in spellings { fits(spelling, width) }
  claim are_spellings(out, width, spellings)

  for at, spelling in spellings { store(edit out, at * width, width, spelling) }
}
