// Puts the candidates in order, from the least harm to the most.
import ./harm { Harm }

pub data Ranked { rank: Int, harm: Harm }

// The counts compare from order 1 up. The sort is stable, so equals stay in the file's order.
pub fn rank(take harms: List<Harm>) -> List<Ranked> {
  harms.sort_with((a, b) => a.by_order[..] < b.by_order[..])
  var ranking = List<Ranked>()
  for at, harm in take harms {
    is_tied = at > 0 and ranking[at - 1].harm.by_order == harm.by_order
    ranking.push(Ranked { rank: if is_tied { ranking[at - 1].rank } else { at + 1 }, harm })
  }

  ranking
}
