// The stretches of the spectrum that receivers hear.
import ./site { Passband, Receiver }

// Each stretch belongs to the receiver at the same position in `owners`. No two of one receiver's
// overlap, so a product lands in it just once, however many of its passbands hold that product.
pub data Coverage { stretches: List<Passband> = [], owners: List<Size> = [] }

pub fn Coverage.of(receivers: [Receiver]) -> Coverage {
  var coverage = Coverage {}
  for owner, receiver in receivers {
    if receiver.more_bands.is_empty() {
      coverage.stretches.push(receiver.band)  // This saves allocating a list to merge.
    } else {
      coverage.stretches += merged([receiver.band] + receiver.more_bands)
    }

    coverage.owners.grow_to(coverage.stretches.size, owner)
  }

  coverage
}

// Joins the bands that overlap, so that each of their frequencies is in just one of the result's.
fn merged(take bands: List<Passband>) -> List<Passband> {
  bands.sort_by(band => band.low)
  var stretches = List<Passband>()
  for band in bands {
    if stretches.last() is some(last) and band.low <= last.high {
      stretches[stretches.size - 1] = Passband { low: last.low, high: max(last.high, band.high) }
    } else {
      stretches.push(band)
    }
  }

  stretches
}
