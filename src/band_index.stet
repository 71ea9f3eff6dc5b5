// Narrows down the passbands that may hold a frequency, in one lookup.
import ./site { Passband }

// This keeps the index to about 20 MB. A coarser index is slower, but no less exact.
const max_entries = 1 << 18

type Shift = Int where 0 <= it <= 63

// The spectrum is cut into cells of 2^shift hertz, and each lists the bands that touch it. The last
// cell takes all the higher frequencies too.
pub type BandIndex { pub readonly bands: List<Passband>, shift: Shift, cells: List<List<Size>> }
  where cells.size > 0
  claim every band in @bands { band.high >> @shift < @cells.size }
  claim every cell, positions in @cells {
    every position: Size {
      positions.count_of(position)
        == Int(position < @bands.size and touches(@bands[position], cell, @shift))
    }
  }

spec fn touches(band: Passband, cell: Int, shift: Shift) -> Bool {
  band.low >> shift <= cell <= band.high >> shift
}

pub fn BandIndex.new(take bands: List<Passband>) -> BandIndex {
  claim result.bands == old bands

  shift = choose_shift(bands)
  var cells = List.filled(cell_count(bands, shift), List<Size>())
  for position, band in bands {
    invariant every cell, positions in cells {
      every other: Size {
        positions.count_of(other) == Int(other < position and touches(bands[other], cell, shift))
      }
    }

    for next in band.low >> shift..(band.high >> shift) + 1 {
      invariant every cell, positions in cells {
        every other: Size {
          positions.count_of(other) == Int(
            (other < position or (other == position and cell < next))
              and touches(bands[other], cell, shift)
          )
        }
      }

      cells[next].push(position)
    }
  }

  BandIndex { bands, shift, cells }
}

// Returns the positions of some bands, which include all those that hold the frequency.
pub inline fn BandIndex.near(self, hertz: Int) -> [Size] {
  require hertz >= 0
  claim every position, band in @bands {
    if band.low <= hertz <= band.high { result.count_of(position) == 1 }
  }

  @cells[min(hertz >> @shift, @cells.size - 1)]
}

// There's one cell above every band, since most products are up there.
fn cell_count(bands: [Passband], shift: Shift) -> Int { (top_edge(bands) >> shift) + 2 }

fn top_edge(bands: [Passband]) -> Int { bands.map(band => band.high).max() else 0 }

// Makes the cells about half as wide as the narrowest band, or wider if that would take too many.
fn choose_shift(bands: [Passband]) -> Shift {
  narrowest = bands.map(band => band.high - band.low).min() else 0
  for shift in 0..63 {
    if narrowest >> shift <= 2
        and top_edge(bands) >> shift <= max_entries
        and bands.sum(band => (band.high - band.low) >> shift) <= max_entries {
      return shift
    }
  }

  63
}
