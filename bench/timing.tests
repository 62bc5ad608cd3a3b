import system { FakeStdout }

with Console = FakeStdout.new()

test "a wrong answer fails a search that's checked" {
  var rng = random.new(1)
  var collection = Collection.new(made_up.usual, edit rng, size: 50)
  searches = [Search { fridge: [0, 1], limit: 10 }]
  plan = Plan { rounds: 2, searches_checked: 1, checks_other_forms: true }
  _ = collection.time(searches, plan, edit rng)

  collection.cookbook = Cookbook.new([])
  expect collection.time(searches, plan, edit rng) fails WrongAnswer { .. }
}

test "searches are timed by their quickest round, or each by its own" {
  timings = Timings { rounds: [[1s, 5s], [3s, 2s]] }
  expect timings.quickest_round() == 5s and timings.each_at_its_quickest() == 3s
}

test "five seconds are allowed, in all or for 300 searches" {
  var report = Report.new()
  report.add_total("in time", 5s)
  report.add_average("in time", 16ms)
  expect report.finish() succeeds

  report.add_total("slow", 5001ms)
  report.add_average("slow", 17ms)
  expect report.finish() fails TooSlow { kinds: 2 }
}
