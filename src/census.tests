import ./helpers { CrowdedSite, as_census, site_of }
import ./model

type FewTasks = Int where 1 <= it <= 9
type Shallow = Int where 1 <= it <= 4

test "any number of tasks and any split give the model's counts" (
  crowded: CrowdedSite,
  task_count: FewTasks,
  split_depth: Shallow,
) {
  site = crowded.site()
  expect as_census(take_census(site, 9, Plan { task_count, split_depth })) == model.census(site, 9)
}

// Its first two bands overlap, and the last takes in every product that isn't at zero.
fn busy_site() -> Site { site_of([3, 5, 8], [(0, 8), (8, 20), (0, 56)]) }

test "there may be far more tasks than shares" {
  tally = take_census(busy_site(), 9, Plan { task_count: Int.max_value() })
  expect as_census(tally) == model.census(busy_site(), 9)
}

test "the counts don't depend on the order in which tasks run" {
  plan = Plan { task_count: each(2, 5), split_depth: each(1, 2, 3) }
  tally = simulate(() => take_census(busy_site(), 9, plan))
  expect as_census(tally) == model.census(busy_site(), 9)
}

test "a census that's canceled partway fails, and gives no partial counts" {
  var shares_tallied = 0
  last_share = each(1..=9)
  stop = tasks.Notify.new()
  expect tasks.cancel_on_wake(stop, () => {
    take_watched_census(busy_site(), 9, Plan { task_count: 3 }, _ => {
      shares_tallied += 1
      if shares_tallied == last_share { stop.wake_all() }
    })
  }) fails Interrupted {}
}
