// Builds a made-up collection, times searches of it, and checks their answers against a plain
// version. main.stet, shapes.stet and kitchens.stet each bring their own searches.

import leftovers { Cookbook, Recipe }
import random
import ./made_up { Food, Household, Shape }

pub const recipe_count = 500_000

// SPEC.md allows seconds for a few hundred searches.
const time_allowed = 5s
const a_few_hundred = 300

pub data Search { fridge: List<Food>, limit: Size, home: Household = Household {} }

// How some searches are run. More rounds keep a busy machine from failing them.
pub data Plan {
  rounds: Size where it > 0,
  searches_checked: Size,  // The answers to this many of the first are checked, in every round.
  checks_other_forms: Bool = false,  // Those are asked again, with each leftover's other form.
}

data WrongAnswer { search: Search }
data TooSlow { kinds: Size }

pub type Collection {
  dishes: List<List<Food>>,
  recipes: List<Recipe>,
  cookbook: Cookbook,
  pub readonly time_to_index: Duration,
}

pub fn Collection.new(shape: Shape, edit rng: random.Rng, size: Size = recipe_count) -> Collection {
  dishes = List.filled_by(size, _ => shape.dish(edit rng))
  recipes = List.filled_by(size, at => made_up.recipe(edit rng, at, dishes[at]))

  start = Clock.monotonic()
  cookbook = Cookbook.new(recipes)
  time_to_index = Clock.monotonic() - start
  Collection { dishes, recipes, cookbook, time_to_index }
}

// Fails if an answer that's checked is wrong.
pub fn Collection.time(self, searches: [Search], plan: Plan, edit rng: random.Rng) -> Timings {
  named = searches.map(each => (made_up.names(edit rng, each.fridge), each.home.kitchen(edit rng)))
  expected = searches.first_items(plan.searches_checked).map(each => {
    made_up.plain_suggest(@recipes, @dishes, each.fridge, each.limit, each.home)
  })

  var rounds = List<List<Duration>>()
  for _ in 0..plan.rounds {
    var times = List<Duration>()
    for at, (names, kitchen) in named {
      start = Clock.monotonic()
      answer = @cookbook.suggest(names, searches[at].limit, kitchen)
      times.push(Clock.monotonic() - start)
      if at < expected.size and answer != expected[at] { fail WrongAnswer { search: searches[at] } }
    }

    rounds.push(times)
  }

  if plan.checks_other_forms {
    for at, (names, kitchen) in named[..expected.size] {
      other_forms = names.map(name => made_up.other_form(name))
      if @cookbook.suggest(other_forms, searches[at].limit, kitchen) != expected[at] {
        fail WrongAnswer { search: searches[at] }
      }
    }
  }

  Timings { rounds }
}

// The time that each search took, in each round.
pub type Timings { rounds: List<List<Duration>> } where rounds.size > 0

// The time for all of the searches, in the round that took least.
pub fn Timings.quickest_round(self) -> Duration { least(@rounds.map(times => total(times))) }

// The time for all of the searches, with each as it was in its own quickest round.
pub fn Timings.each_at_its_quickest(self) -> Duration {
  total(List.filled_by(@rounds[0].size, at => least(@rounds.map(times => times[at]))))
}

fn least(times: [Duration]) -> Duration { times.min() else panic("there's at least one round") }

fn total(times: [Duration]) -> Duration {
  var sum = 0s
  for each in times { sum += each }
  sum
}

// Prints the time of each kind of search, and counts the kinds that are too slow.
pub type Report { too_slow: Size = 0 }

pub fn Report.new() -> Report { Report {} }

// The searches are too slow if together they took more than the time allowed.
pub fn Report.add_total(edit self, kind: Str, elapsed: Duration) {
  Console.print("{kind}: {elapsed}")
  if elapsed > time_allowed { @too_slow += 1 }
}

// The searches are too slow if a few hundred like them would take more than the time allowed.
pub fn Report.add_average(edit self, kind: Str, each: Duration) {
  Console.print("  {kind}: {each} each")
  if each > time_allowed / a_few_hundred { @too_slow += 1 }
}

// Fails if any kind was too slow.
pub fn Report.finish(self) {
  if @too_slow > 0 { fail TooSlow { kinds: @too_slow } }
}
