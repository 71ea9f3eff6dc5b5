import tasks
import ./census { Interrupted }
import ./helpers { CrowdedTrial, FewTasks, Shallow, band, site_of, vector_of }
import ./model { NewHits }
import ./site { max_carrier_hertz }

fn new_hits(site: Site, list_limit: Int, plan: Plan = Plan { task_count: 2 }) -> List<NewHits> {
  try_candidates(site, list_limit, plan).map(harm => NewHits {
    by_order: harm.by_order,
    rows: harm.by_receiver.map((receiver, counts) => (Int(receiver), counts)),
    listed: harm.lowest.map(hit => {
      (vector_of(hit.product.steps, site.transmitters.size + 1), Int(hit.receiver))
    }),
  })
}

fn expected_hits(site: Site, list_limit: Size) -> List<NewHits> {
  site.candidates.map(candidate => model.new_hits(site, candidate, list_limit))
}

test "any number of tasks and any split give the model's new hits" (
  trial: CrowdedTrial,
  list_limit: u8,
  task_count: FewTasks,
  split_depth: Shallow,
) {
  site = trial.site()
  expect new_hits(site, list_limit, Plan { task_count, split_depth })
    == expected_hits(site, list_limit)
}

test "a candidate's new hits are what the census gains when it's added" (trial: CrowdedTrial) {
  site = trial.site()
  plan = Plan { task_count: 2, split_depth: 1 }
  before = take_census(Scope.whole(site), 0, plan)
  for harm in try_candidates(site, 0, plan) {
    after = take_census(Scope.whole(model.built(site, harm.candidate)), 0, plan)
    for receiver, landings in after.receivers {
      had = before.receivers.get(receiver)?.by_order else [0; 7]
      gained = harm.by_receiver.get(receiver) else [0; 7]
      for index in 0..7 {
        expect had[index] + gained[index] == landings.by_order[index]
      }
    }
  }
}

test "a candidate's hits don't depend on the other candidates" (trial: CrowdedTrial) {
  site = trial.site()
  for index, hits in new_hits(site, 9) {
    expect new_hits(Site { ..site, candidates: [site.candidates[index]] }, 9) == [hits]
  }
}

// The repeaters' bands overlap, two are the same, and one is also an existing receiver's.
fn repeater_site() -> Site {
  site_of(
    [3, 5],
    [[band(0, 8)], [band(8, 20)]],
    [(8, band(0, 8)), (5, none), (7, band(4, 30)), (2, band(0, 8))],
  )
}

test "a list may have room for every hit" {
  expect new_hits(repeater_site(), Int.max_value()) == expected_hits(repeater_site(), 10_000)
}

test "products of seven different carriers are hits, with the candidate or without it" {
  site = site_of([31, 17, 5, 23, 17, 40, 9], [[band(0, 1)]], [(2, band(120, 150))])
  expected = expected_hits(site, 100_000)
  widest = expected[0].listed.filter(((vector, _)) => vector.count(n => n != 0) == 7)
  expect widest.any(((vector, _)) => vector[7] == 0) and widest.any(((vector, _)) => vector[7] != 0)
  expect new_hits(site, 100_000) == expected
}

test "the highest frequencies are exact" {
  top = max_carrier_hertz
  site = site_of(
    [top - 1],
    [[band(7 * top, 7 * top)], [band(1, 2)]],
    [(top, band(0, Int.max_value())), (1, band(7 * top - 7, 7 * top))],
  )

  expect new_hits(site, 99) == expected_hits(site, 99)
}

test "the hits don't depend on the order in which tasks run" {
  plan = Plan { task_count: each(2, 5), split_depth: each(1, 2) }
  expect simulate(() => new_hits(repeater_site(), 9, plan)) == expected_hits(repeater_site(), 9)
}

test "a trial that's canceled at any point gives every candidate's hits or none" {
  expected = expected_hits(repeater_site(), 9)
  for turns in 0..10_000 {
    found = tasks.cancel_when(
      () => new_hits(repeater_site(), 9),
      () => for _ in 0..turns { _ = tasks.yield_now() },
    ) catch Interrupted {} {
      continue
    }

    expect found == expected and turns > 20
    return
  }

  panic("the trial never finished")
}
