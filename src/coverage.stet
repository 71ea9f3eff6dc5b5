// The stretches of the spectrum that receivers hear.
import ./exact { is_in_any_band, is_in_band }
import ./site { Passband, Receiver }

pub data Stretch { receiver: Size, band: Passband }

pub spec fn Stretch.catches(self, receiver: Int, sum: Int) -> Bool {
  @receiver == receiver and is_in_band(@band, sum)
}

// Says whether a frequency is in just one of a receiver's stretches if it's in any of its
// passbands, and otherwise in none.
pub spec fn covers(stretches: [Stretch], receivers: [Receiver]) -> Bool {
  every receiver: Size, sum: Int {
    stretches.count(stretch => stretch.catches(receiver, sum))
      == Int(receivers.get(receiver) is some(rx) and is_in_any_band(rx, sum))
  }
}

pub fn stretches_of(receivers: [Receiver]) -> List<Stretch> {
  claim covers(result, receivers)

  var stretches = List<Stretch>()
  stretches.reserve(receivers.size)
  for receiver, rx in receivers {
    invariant covers(stretches, receivers[..receiver])

    if rx.bands is [band] {
      stretches.push(Stretch { receiver, band })  // This saves copying the list to merge it.
    } else {
      stretches += merged(rx.bands).map(band => Stretch { receiver, band })
    }
  }

  stretches
}

// Joins the bands that overlap, so that each of their frequencies is in just one of the result's.
fn merged(take bands: List<Passband>) -> List<Passband> {
  claim every sum: Int {
    result.count(band => is_in_band(band, sum))
      == Int((old bands).any(band => is_in_band(band, sum)))
  }

  bands.sort_by(band => band.low)
  var joined = List<Passband>()
  for at, band in bands {
    invariant if joined.last() is some(last) {
      at > 0
        and last.low <= bands[at - 1].low
        and every earlier in 0..joined.size - 1 { joined[earlier].high < last.low }
    }

    invariant every sum: Int {
      joined.count(other => is_in_band(other, sum))
        == Int(bands[..at].any(other => is_in_band(other, sum)))
    }

    if joined.last() is some(last) and band.low <= last.high {
      joined[joined.size - 1] = Passband { low: last.low, high: max(last.high, band.high) }
    } else {
      joined.push(band)
    }
  }

  joined
}

// Counts the positions whose stretch catches that sum for the receiver.
pub spec fn catch_count(stretches: [Stretch], positions: [Size], receiver: Int, sum: Int) -> Int {
  positions.count(at => stretches.get(at) is some(stretch) and stretch.catches(receiver, sum))
}

pub proof fn other_positions_catch_nothing(
  stretches: [Stretch],
  positions: [Size],
  receiver: Int,
  sum: Int,
) {
  require every at, stretch in stretches {
    if stretch.catches(receiver, sum) { positions.count_of(at) == 1 }
  }

  claim catch_count(stretches, positions, receiver, sum)
    == stretches.count(stretch => stretch.catches(receiver, sum))

  if stretches.size > 0 {
    other_positions_catch_nothing(stretches[..stretches.size - 1], positions, receiver, sum)
  }
}
