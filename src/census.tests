import ./helpers { CrowdedSite, FewTasks, Shallow, as_census, band, site_of }
import ./model { Vector }
import ./site { Site }

test "any number of tasks and any split give the model's counts" (
  crowded: CrowdedSite,
  task_count: FewTasks,
  split_depth: Shallow,
) {
  site = crowded.site()
  expect as_census(take_census(Scope.whole(site), 9, Plan { task_count, split_depth }))
    == model.census(site, 9)
}

test "a census of the last carriers has the products that they take part in, and no others" (
  crowded: CrowdedSite,
  task_count: FewTasks,
  split_depth: Order,
  pick: u8,
) {
  site = crowded.site()
  from_carrier = pick % (site.transmitters.size + 1)
  scope = Scope { site: Frozen.of(site), from_carrier }
  found = as_census(take_census(scope, 2000, Plan { task_count, split_depth }))
  expect found.examined
    == model.all_products(site.transmitters.size).size - model.all_products(from_carrier).size

  for receiver, findings in model.census(site, 2000).receivers {
    expected = findings.listed.filter(((vector, _)) => vector[from_carrier..].any(n => n != 0))
    expect found.receivers[receiver].listed == expected
    expect found.receivers[receiver].by_order.sum() == expected.size
  }
}

// Eight carriers leave a choice of which seven take part. The first site's products often tie or
// cancel. No two of the second's have one frequency, and its band is around the sums of the top
// five to seven carriers.
fn wide_sites() -> List<Site> {
  powers = List.filled_by(8, index => 15.pow(index))
  [
    site_of([31, 17, 5, 23, 17, 40, 9, 2], [[band(0, 1)], [band(120, 150)]]),
    site_of(powers, [[band(powers[3..].sum() - 4000, powers.sum())]]),
  ]
}

test "products of five to seven different carriers are counted and listed as in the model" {
  site = wide_sites()[each(0, 1)]
  expected = model.census(site, 100_000)
  for findings in expected.receivers {
    widths = Set.of(findings.listed.map(((vector, _)) => vector.count(n => n != 0)))
    expect widths.has(5) and widths.has(6) and widths.has(7)
  }

  for plan in [Plan { task_count: 4 }, Plan { task_count: 3, split_depth: 3 }] {
    expect as_census(take_census(Scope.whole(site), 100_000, plan)) == expected
  }
}

// Its first two bands overlap, and the last takes in every product that isn't at zero.
fn overlapping_site() -> Site {
  site_of([3, 5, 8], [[band(0, 8)], [band(8, 20)], [band(0, 56)]])
}

test "there may be far more tasks than shares" {
  tally = take_census(Scope.whole(overlapping_site()), 9, Plan { task_count: Int.max_value() })
  expect as_census(tally) == model.census(overlapping_site(), 9)
}

test "the counts don't depend on the order in which tasks run" {
  plan = Plan { task_count: each(2, 5), split_depth: each(1, 2, 3) }
  tally = simulate(() => take_census(Scope.whole(overlapping_site()), 9, plan))
  expect as_census(tally) == model.census(overlapping_site(), 9)
}

test "a census that's canceled partway fails, and gives no partial counts" {
  var shares_tallied = 0
  last_share = each(1..=9)
  stop = tasks.Notify.new()
  expect tasks.cancel_on_wake(stop, () => {
    take_watched_census(
      Survey.new(Scope.whole(overlapping_site()), 9),
      Plan { task_count: 3 },
      _ => {
        shares_tallied += 1
        if shares_tallied == last_share { stop.wake_all() }
      },
    )
  }) fails Interrupted {}
}

// The tallying task's running total, where `always` can read it.
shared port Watched = LatestTotal { show, has_no_repeats }

type LatestTotal { receivers: List<model.Findings> = [] }

fn LatestTotal.show(edit self, take receivers: List<model.Findings>) { @receivers = receivers }

// When every product is listed, each one that's been counted has to be a different vector.
fn LatestTotal.has_no_repeats(self) -> Bool {
  @receivers.all(findings => {
    vectors = Set.of(findings.listed.map(((vector, _)) => model.either_sign(vector)))
    vectors.size == findings.by_order.sum()
  })
}

// None of this site's 287 products is at zero, and its one band takes them all.
fn open_site() -> Site { site_of([1, 15, 225], [[band(0, 7 * 225)]]) }

fn take_census_in_view(plan: Plan) -> Tally {
  take_watched_census(Survey.new(Scope.whole(open_site()), 1000), plan, total => {
    Watched.show(as_census(total).receivers)
    _ = tasks.sleep(1ms)  // This lets calls queue up, and a deadline come, partway through.
  })
}

fn vectors_in(tally: Tally) -> List<Vector> {
  as_census(tally).receivers[0].listed.map(((vector, _)) => vector).sorted()
}

test "no coefficient vector is ever tallied twice, and in the end none is missing"
    with Watched = LatestTotal {} {
  plan = Plan { task_count: each(2, 5), split_depth: each(1, 2, 3) }
  tally = always(() => Watched.has_no_repeats(), () => simulate(() => take_census_in_view(plan)))
  expect vectors_in(tally) == model.all_products(3).sorted()
}

test "a deadline at any moment gives the whole census or none, and repeats nothing"
    with Watched = LatestTotal {} {
  deadline = 1ms * each(0, 1, 5, 11, 12, 1000)
  always(
    () => Watched.has_no_repeats(),
    () => simulate(() => {
      tally = tasks.limit_waits(deadline, () => take_census_in_view(Plan {
        task_count: 3,
      })) catch Interrupted {} {
        return
      }

      expect vectors_in(tally) == model.all_products(3).sorted()
    }),
  )
}
