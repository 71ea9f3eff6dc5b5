// Runs a census in tasks. One task owns the tally and deals out the shares. Each of the others
// calls it for a share, counts that on a helper thread, and brings the counts with its next call.
import cores
import tasks
import server/mailbox
import ./exact { counts_just, is_exact }
import ./ledger { Counted, Dealt, Ledger, count }
import ./product { Order }
import ./scope { Scope }
import ./tally { Tally }
import ./walk { Survey }

pub type TaskCount = Int where it >= 1

pub data Plan {
  task_count: TaskCount,  // These are the enumerating tasks, so the tallying one is extra.
  // With n carriers, 2 makes about n² shares. With dozens, none has more than a few percent of the
  // work, and their counts are still cheap to add up.
  split_depth: Order = 2,
}

// The census was canceled before every share was counted.
pub data Interrupted {}

// A call brings the counts of the caller's last share, if it had one. The reply is its next share,
// or none if they've all been dealt.
shared port Tallier = mailbox.Mailbox<Counted?, Dealt?>

// Each receiver's shortlist keeps up to `list_limit` products.
pub fn take_census(scope: Scope, list_limit: Int, plan: Plan) -> Tally {
  // Whatever the plan is, and in whatever order the tasks run.
  claim if succeeds { counts_just(scope.site, result, steps => scope.has(steps)) }
  claim if succeeds and scope.is_whole() { is_exact(scope.site, result) }

  take_watched_census(Survey.new(scope, list_limit), plan, _ => {})
}

// The tallying task shows `watch` its total each time that it has added a share.
fn take_watched_census(survey: Survey, plan: Plan, watch: fn(Tally)) -> Tally {
  var ledger = Ledger.new(survey, plan.split_depth)
  task_count = min(plan.task_count, ledger.share_count())
  with Tallier = mailbox.new() {
    tasks.cancel_when(
      () => run_tallier(edit ledger, watch),
      () => tasks.each_index(task_count, _ => run_enumerator(survey)),
    )
  }

  ledger.close() else fail Interrupted {}
}

fn run_tallier(edit ledger: Ledger, watch: fn(Tally)) {
  mailbox.serve(Tallier, request => {
    if request is some(counted) {
      ledger.enter(counted)
      watch(ledger.total)
    }

    ledger.deal()
  })
}

// If it's canceled, this just stops, and the ledger shows whether a share is missing. It never
// calls again after a failure, since the failed call may have been tallied.
fn run_enumerator(survey: Survey) {
  var counted: Counted? = none
  loop {
    next = mailbox.call(Tallier, counted) catch _ { return }
    dealt = next else return
    counted = cores.compute(() => count(survey, dealt)) else return
  }
}
