// Keeps track of which shares have been tallied, so that the total is exact in whatever order their
// counts arrive.
import ./exact { counts_just, fits, lands }
import ./product { Order, Step, descends, is_product }
import ./scope { Scope }
import ./site { Site }
import ./split { Share, split }
import ./tally { Tally }
import ./walk { Survey }

// A share, and its position in the ledger.
pub data Dealt { position: Size, share: Share }

// A share's counts. A proof can't follow a value from one task to another, so this says which
// scope and share they're of, and the ledger checks that those are its own.
pub type Counted { scope: Scope, dealt: Dealt, tally: Tally }
  claim counts_just(
    @scope.site,
    @tally,
    steps => @scope.has(steps) and has(@dealt.share, steps, @scope.site),
  )

spec fn has(share: Share, steps: [Step], site: Site) -> Bool {
  descends(steps, share.stem, share.top_order, site.transmitters.size)
}

pub fn count(survey: Survey, dealt: Dealt) -> Counted {
  Counted { scope: survey.scope, dealt, tally: survey.count_share(dealt.share) }
}

data Entry { share: Share, is_tallied: Bool }

pub type Ledger {
  pub readonly scope: Scope,
  pub readonly total: Tally,
  entries: List<Entry>,
  dealt_count: Size,
}
  claim fits(@scope.site, @total)

  // Each product is in exactly one share.
  claim every steps: List<Step> {
    @entries.count(entry => has(entry.share, steps, @scope.site))
      == Int(is_product(steps, @scope.site.transmitters.size))
  }

  // The total has just the counts of the shares that have been tallied.
  claim every receiver: Size, steps: List<Step> {
    @total.times_counted(receiver, steps)
      == if @scope.has(steps) and lands(@scope.site, steps, receiver) {
        @entries.count(entry => entry.is_tallied and has(entry.share, steps, @scope.site))
      } else {
        0
      }
  }

  // At no moment has a product been tallied twice.
  claim every receiver: Size, steps: List<Step> { @total.times_counted(receiver, steps) <= 1 }

pub fn Ledger.new(survey: Survey, split_depth: Order) -> Ledger {
  claim result.scope == survey.scope

  shares = split(survey.scope.site.transmitters.size, split_depth)
  Ledger {
    scope: survey.scope,
    total: survey.empty_tally(),
    entries: shares.map(share => Entry { share, is_tallied: false }),
    dealt_count: 0,
  }
}

pub fn Ledger.share_count(self) -> Size { @entries.size }

// Returns the next share, or none if they've all been dealt.
pub fn Ledger.deal(edit self) -> Dealt? {
  position = @dealt_count
  if position == @entries.size { return none }
  @dealt_count += 1
  Dealt { position, share: @entries[position].share }
}

pub fn Ledger.enter(edit self, counted: Counted) {
  require counted.scope == @scope
  require counted.dealt.share == @entries[counted.dealt.position].share
  require not @entries[counted.dealt.position].is_tallied
  claim @scope == old @scope
  claim @entries == (old @entries).with_item_at(counted.dealt.position, Entry {
    share: counted.dealt.share,
    is_tallied: true,
  })

  @entries[counted.dealt.position].is_tallied = true
  @total.absorb(counted.tally)
}

// Returns the total, or none if a share is missing from it.
pub fn Ledger.close(take self) -> Tally? {
  claim (result is none) == (old self).entries.any(entry => not entry.is_tallied)
  claim if result is some(total) {
    counts_just((old self).scope.site, total, steps => (old self).scope.has(steps))
  }

  if @entries.all(entry => entry.is_tallied) { @total } else { none }
}
