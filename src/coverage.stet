// The stretches of the spectrum that receivers hear.
import ./site { Passband, Receiver }

pub data Stretch { receiver: Size, band: Passband }

// No two of one receiver's stretches overlap, so a product lands in it just once, however many of
// its passbands hold that product.
pub fn stretches_of(receivers: [Receiver]) -> List<Stretch> {
  var stretches = List<Stretch>()
  stretches.reserve(receivers.size)
  for receiver, rx in receivers {
    if rx.more_bands.is_empty() {
      stretches.push(Stretch { receiver, band: rx.band })  // This saves allocating a list to merge.
    } else {
      stretches += merged([rx.band] + rx.more_bands).map(band => Stretch { receiver, band })
    }
  }

  stretches
}

// Joins the bands that overlap, so that each of their frequencies is in just one of the result's.
fn merged(take bands: List<Passband>) -> List<Passband> {
  bands.sort_by(band => band.low)
  var joined = List<Passband>()
  for band in bands {
    if joined.last() is some(last) and band.low <= last.high {
      joined[joined.size - 1] = Passband { low: last.low, high: max(last.high, band.high) }
    } else {
      joined.push(band)
    }
  }

  joined
}
