// Narrows down the passbands that may hold a frequency, in one lookup.
import ./site { Passband }

// This keeps the index to about 20 MB. A coarser index is slower, but no less exact.
const max_entries = 1 << 18

type Shift = Int where 0 <= it <= 63

// The spectrum is cut into cells of 2^shift hertz, and each lists the bands that touch it. The last
// cell takes all the higher frequencies too.
pub type BandIndex { pub readonly bands: List<Passband>, shift: Shift, cells: List<List<Size>> }
  where cells.size > 0
  claim every cell, positions in @cells {
    every position: Size {
      positions.count_of(position)
        == Int(position < @bands.size and touches(@bands[position], cell, @shift, @cells.size - 1))
    }
  }

inline fn cell_of(hertz: Int, shift: Shift, last_cell: Int) -> Int {
  min(hertz >> shift, last_cell)
}

spec fn touches(band: Passband, cell: Int, shift: Shift, last_cell: Int) -> Bool {
  cell_of(band.low, shift, last_cell) <= cell <= cell_of(band.high, shift, last_cell)
}

// No cells are spent on frequencies above `reach`, so looking one of those up may be slow.
pub fn BandIndex.new(take bands: List<Passband>, reach: Int) -> BandIndex {
  require reach >= 0
  claim result.bands == old bands

  top = min(bands.map(band => band.high).max() else 0, reach)
  shift = choose_shift(bands, top)
  last_cell = (top >> shift) + 1  // If every band is below it, most products stop at this lookup.
  var cells = List.filled(last_cell + 1, List<Size>())
  for position, band in bands {
    invariant every cell, positions in cells {
      every other: Size {
        positions.count_of(other)
          == Int(other < position and touches(bands[other], cell, shift, last_cell))
      }
    }

    for next in cell_of(band.low, shift, last_cell)..cell_of(band.high, shift, last_cell) + 1 {
      invariant every cell, positions in cells {
        every other: Size {
          positions.count_of(other) == Int(
            (other < position or (other == position and cell < next))
              and touches(bands[other], cell, shift, last_cell)
          )
        }
      }

      cells[next].push(position)
    }
  }

  BandIndex { bands, shift, cells }
}

// Returns the positions of some bands, which include all those that hold the frequency.
pub inline fn BandIndex.near(self, hertz: Int) -> [Size] {
  require hertz >= 0
  claim every position, band in @bands {
    if band.low <= hertz <= band.high { result.count_of(position) == 1 }
  }

  @cells[cell_of(hertz, @shift, @cells.size - 1)]
}

// Makes the cells about half as wide as the narrowest band, or wider if it would take too many to
// get up to `top`.
fn choose_shift(bands: [Passband], top: Int) -> Shift {
  narrowest = bands.map(band => band.high - band.low).min() else 0
  for shift in 0..63 {
    if narrowest >> shift <= 2
        and top >> shift <= max_entries
        and bands.sum(band => (min(band.high, top) - min(band.low, top)) >> shift) <= max_entries {
      return shift
    }
  }

  63
}
