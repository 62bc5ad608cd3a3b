// Stores what a suggestion says about each recipe, in one run of bytes for each.
//
// A recipe's number is its place here. Recipes with fewer ingredients come first, so of two that
// use as many leftovers, the one with the lower number never needs more besides. The search relies
// on that, and never looks at a recipe's size. Recipes of one size keep the collection's order.

import parallel
import ./drafts { Draft, Outline, draft_size }
import ./leftovers { Recipe }
import ./vocabulary { Spelling }

// How many bytes each number of some kind takes, which is as few as the largest needs.
type Width = Int where 1 <= it <= 8

// A record has the recipe's position in the collection, its count of spellings, those, and its
// title. The count is as wide as a spelling.
type Layout { position: Width, spelling: Width }

pub type Records { layout: Layout, bytes: List<u8>, start_width: Width, starts: List<u8> }

// A record's parts, which it borrows.
pub type Record {
  pub readonly position: Size,
  pub readonly count: Size,
  width: Width,
  spellings_on: [u8],
  title: [u8],
}

// `load` always reads eight bytes, so each list of numbers ends with this many to spare.
const padding = 8

// A core writes this many records at a time.
const records_per_job = 1 << 13

pub fn Records.new(recipes: [Recipe], all_drafts: [Draft], spelling_count: Size) -> Records {
  layout = Layout { position: width_for(recipes.size), spelling: width_for(spelling_count) }
  (positions, starts) = arrange(all_drafts, layout)
  total = starts[recipes.size]

  job_count = recipes.size.ceil_div(records_per_job)
  bounds =
    List.filled_by(job_count + 1, job => Int(starts[min(job * records_per_job, recipes.size)]))
  var bytes = List.filled(total + padding, u8(0))
  parallel.parts(edit bytes[..total], bounds, (job, edit part) => {
    write_records(
      recipes,
      all_drafts,
      layout,
      positions.chunk_up_to(job, records_per_job),
      edit part,
    )
  })

  start_width = width_for(total)
  var packed = List.filled(starts.size * start_width + padding, u8(0))
  for number, start in starts { packed.store_le64(number * start_width, u64(start)) }
  Records { layout, bytes, start_width, starts: packed }
}

pub inline fn Records.get(self, number: Size) -> Record {
  (start, end) = (@start_of(number), @start_of(number + 1))
  count = load(@bytes, start + @layout.position, @layout.spelling)
  Record {
    position: load(@bytes, start, @layout.position),
    count,
    width: @layout.spelling,
    spellings_on: @bytes[start + @layout.size_before_title(0)..],
    title: @bytes[start + @layout.size_before_title(count)..end],
  }
}

// Starts fetching some records from memory, so that their waits overlap.
pub fn Records.prefetch(self, numbers: [u32]) {
  for number in numbers { @starts.prefetch(number * @start_width) }
  for number in numbers {
    @bytes.prefetch(@start_of(number))
    @bytes.prefetch(@start_of(number + 1))
  }
}

pub inline fn Record.spelling(self, at: Size) -> Spelling {
  require at < @count

  Spelling(u32(load(@spellings_on, at * @width, @width)))
}

pub fn Record.name(self) -> Str { @title.utf8() else panic("a title was copied from text") }

inline fn Records.start_of(self, number: Size) -> Size {
  load(@starts, number * @start_width, @start_width)
}

inline fn Layout.size_before_title(self, count: Size) -> Size {
  @position + (1 + count) * @spelling
}

inline fn Layout.size_of(self, outline: Outline) -> Size {
  @size_before_title(outline.count) + outline.title_size
}

// Where the next recipe of some size goes.
data Cursor { number: Size, byte: Size }

// Sorts the recipes by size. Returns each number's position, and where its record starts.
fn arrange(all_drafts: [Draft], layout: Layout) -> (List<u32>, List<Size>) {
  var cursors = List<Cursor>()
  for draft in all_drafts {
    for outline in draft.outlines {
      count = outline.count
      if count >= cursors.size { cursors.grow_to(count + 1, Cursor { number: 0, byte: 0 }) }
      cursors[count].number += 1
      cursors[count].byte += layout.size_of(outline)
    }
  }

  var end = Cursor { number: 0, byte: 0 }
  for edit cursor in cursors {
    (cursor, end) =
      (end, Cursor { number: end.number + cursor.number, byte: end.byte + cursor.byte })
  }

  var positions = List.filled(end.number, u32(0)), starts = List<Size>.filled(end.number + 1, 0)
  for run, draft in all_drafts {
    for at, outline in draft.outlines {
      edit cursor = cursors[outline.count]
      positions[cursor.number] = u32(run * draft_size + at)
      starts[cursor.number] = cursor.byte
      cursor.number += 1
      cursor.byte += layout.size_of(outline)
    }
  }

  starts[end.number] = end.byte
  (positions, starts)
}

fn write_records(
  recipes: [Recipe],
  all_drafts: [Draft],
  layout: Layout,
  positions: [u32],
  edit out: [u8],
) {
  var at: Size = 0
  for done, position in positions {
    // Recipes of one size lie far apart, so each is fetched ahead, in two steps.
    if positions.get(done + 16) is some(later) {
      recipes.prefetch(later)
      all_drafts[later / draft_size].prefetch_outline(later % draft_size)
    }

    if positions.get(done + 8) is some(soon) {
      recipes[soon].name.bytes.prefetch(0)
      all_drafts[soon / draft_size].prefetch_spellings(soon % draft_size)
    }

    spellings = all_drafts[position / draft_size].spellings_of(position % draft_size)
    store(edit out, edit at, layout.position, position)
    store(edit out, edit at, layout.spelling, u32(spellings.size))
    for spelling in spellings { store(edit out, edit at, layout.spelling, spelling) }

    title = recipes[position].name
    out[at..at + title.size].copy_from(title)
    at += title.size
  }
}

fn width_for(largest: Size) -> Width { max(1, u64(largest).bit_width().ceil_div(8)) }

inline fn load(bytes: [u8], at: Size, width: Width) -> Size {
  Int(bytes.load_le64(at) & (u64.max_value() >> (64 - 8 * width)))
}

// Writes a number, and moves past it. It may write zeros after it, where the next thing will go.
inline fn store(edit out: [u8], edit at: Size, width: Width, number: u32) {
  if at + 8 <= out.size {
    out.store_le64(at, u64(number))
  } else {
    out[at..at + width].copy_from(u64(number).le_bytes()[..width])
  }

  at += width
}
