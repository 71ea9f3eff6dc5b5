// Puts the candidates in order, from the least harm to the most.
import ./harm { Harm }
import ./tally { ByOrder }

pub data Ranked { rank: Int, harm: Harm }

// Says whether `a` has fewer hits than `b` at the lowest order where they differ.
pub spec fn has_fewer(a: ByOrder, b: ByOrder) -> Bool {
  any index in 0..7 {
    a[index] < b[index] and every lower in 0..index { a[lower] == b[lower] }
  }
}

fn is_better(a: ByOrder, b: ByOrder) -> Bool {
  claim result == has_fewer(a, b)

  (a[0], a[1], a[2], a[3], a[4], a[5], a[6]) < (b[0], b[1], b[2], b[3], b[4], b[5], b[6])
}

// Says whether no candidate comes after a worse one, and each one's rank is one more than the
// number that are better. So equals share a rank.
pub spec fn is_in_order(ranking: [Ranked]) -> Bool {
  every at, ranked in ranking {
    ranked.rank == 1 + ranking.count(other => is_better(other.harm.by_order, ranked.harm.by_order))
      and every above in 0..at {
        not is_better(ranked.harm.by_order, ranking[above].harm.by_order)
      }
  }
}

// The sort is stable, so equals stay in the file's order.
pub fn rank(take harms: List<Harm>) -> List<Ranked> {
  claim every ranked in result {
    any harm in old harms { identical(ranked.harm, harm) }
  }

  claim is_permutation(
    result.map(ranked => ranked.harm.candidate),
    (old harms).map(harm => harm.candidate),
  )

  claim is_in_order(result)

  // No candidate has as good a rank as one with fewer hits at the lowest order where they differ.
  claim every a in result {
    every b in result {
      if has_fewer(a.harm.by_order, b.harm.by_order) { a.rank < b.rank }
    }
  }

  harms.sort_with((a, b) => is_better(a.by_order, b.by_order))

  // Without this, the proof that no candidate is lost takes a long search.
  proof permutation_map(harms, old harms, harm => harm.candidate)
  prove every j in 0..harms.size {
    every i in 0..j { not is_better(harms[j].by_order, harms[i].by_order) }
  }

  var ranking = List<Ranked>(), better_count = 0
  for at, harm in harms {
    invariant ranking.size == at and 0 <= better_count <= max(at - 1, 0)
    invariant at == 0 or better_count == ranking[at - 1].rank - 1
    invariant every done, ranked in ranking {
      identical(ranked.harm, harms[done])
        and 1 <= ranked.rank <= done + 1
        and every other in 0..harms.size {
          is_better(harms[other].by_order, harms[done].by_order) == (other < ranked.rank - 1)
        }
    }

    if at > 0 and is_better(harms[at - 1].by_order, harm.by_order) { better_count = at }
    ranking.push(Ranked { rank: 1 + better_count, harm })
  }

  prove ranking.map(ranked => ranked.harm.candidate) == harms.map(harm => harm.candidate)
  prove every ranked in ranking {
    ranked.rank == 1 + ranking.count(other => is_better(other.harm.by_order, ranked.harm.by_order))
  } by {
    count_of_a_prefix(ranking, ranked.harm.by_order, ranked.rank - 1)
  }

  ranking
}

proof fn count_of_a_prefix(ranking: [Ranked], counts: ByOrder, size: Int) {
  require 0 <= size <= ranking.size
  require every at, other in ranking { is_better(other.harm.by_order, counts) == (at < size) }
  claim ranking.count(other => is_better(other.harm.by_order, counts)) == size
}
