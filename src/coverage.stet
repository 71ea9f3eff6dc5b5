// The stretches of the spectrum that receivers hear.
import ./site { Passband, Receiver }

// Each stretch belongs to the receiver at the same position in `owners`. No two of one receiver's
// overlap, so a product lands in it just once, however many of its passbands hold that product.
pub data Coverage { stretches: List<Passband> = [], owners: List<Size> = [] }

pub fn Coverage.of(receivers: [Receiver]) -> Coverage {
  var coverage = Coverage {}
  for owner, receiver in receivers {
    for stretch in merged(receiver.bands) {
      coverage.stretches.push(stretch)
      coverage.owners.push(owner)
    }
  }

  coverage
}

// Joins the bands that overlap, so that each of their frequencies is in just one of the result's.
fn merged(take bands: List<Passband>) -> List<Passband> {
  bands.sort_by(band => band.low)
  var stretches = List<Passband>()
  for band in bands {
    if stretches.last() is some(last) and band.low <= last.high {
      stretches[stretches.size - 1] = Passband { low: last.low, high: max(last.high, band.high) }
    } else {
      stretches.push(band)
    }
  }

  stretches
}
