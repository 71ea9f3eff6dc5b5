import sim
import tasks
import ./helpers { CrowdedSite, as_census, band, site_of }
import ./model

// Deals every share, and returns their counts without entering them.
fn count_all(edit ledger: Ledger, survey: Survey) -> List<Counted> {
  var counts = List<Counted>()
  while ledger.deal() is some(dealt) { counts.push(count(survey, dealt)) }
  counts
}

test "counts may arrive in any order, and there's no total until the last" (crowded: CrowdedSite) {
  survey = Survey.new(Scope.whole(crowded.site()), 9)
  var ledger = Ledger.new(survey, 2)
  var waiting = count_all(edit ledger, survey)
  while not waiting.is_empty() {
    expect (copy ledger).close() is none
    ledger.enter(waiting.swap_remove(Sim.below(waiting.size)))
  }

  expect as_census(try ledger.close()) == model.census(crowded.site(), 9)
}

fn pair_survey() -> Survey { Survey.new(Scope.whole(site_of([3, 5], [[band(0, 35)]])), 9) }

// Says whether a new ledger for the pair takes these counts without a panic.
fn accepts(counts: [Counted]) -> Bool {
  sim.allow_panics(1)
  tasks.isolated(() => {
    var ledger = Ledger.new(pair_survey(), 2)
    for counted in counts { ledger.enter(counted) }
    true
  }) catch _ {
    false
  }
}

fn counts_for(survey: Survey, split_depth: Order) -> List<Counted> {
  var ledger = Ledger.new(survey, split_depth)
  count_all(edit ledger, survey)
}

test "no share is tallied twice" {
  counts = counts_for(pair_survey(), 2)
  repeated = counts[each(0..counts.size)]
  expect accepts(counts)
  expect not accepts([repeated, repeated])
  expect not accepts(counts + [repeated])
}

test "the counts of another site or another split aren't tallied" {
  other_site = each(site_of([3, 6], [[band(0, 35)]]), site_of([3, 5], [[band(0, 34)]]))
  expect accepts(counts_for(pair_survey(), 2)[..1])
  expect not accepts(counts_for(Survey.new(Scope.whole(other_site), 9), 2)[..1])
  expect not accepts(counts_for(pair_survey(), 1)[..1])
}

test "the counts of only a candidate's products aren't tallied in a whole census" {
  scope = Scope { ..pair_survey().scope, from_carrier: 1 }
  expect not accepts(counts_for(Survey.new(scope, 9), 2)[..1])
}
