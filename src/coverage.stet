// The stretches of the spectrum that receivers hear.
import ./site { Passband }

// Joins the bands that overlap, so that each of their frequencies is in just one of the result's.
pub fn merged(take bands: List<Passband>) -> List<Passband> {
  bands.sort_by(band => band.low)
  var stretches = List<Passband>()
  for band in bands {
    if stretches.last() is some(last) and band.low <= last.high {
      stretches[stretches.size - 1] = Passband { low: last.low, high: max(last.high, band.high) }
    } else {
      stretches.push(band)
    }
  }

  stretches
}
