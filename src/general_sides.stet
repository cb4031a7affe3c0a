// Keeps a general block's values on their sides of every threshold, at one place.
//
// A threshold whose counts are the same at every hour takes almost no room in a file, so it mustn't
// take time at every hour. Those only give each rank a floor and a ceiling.

part proofs/general_sides

import ./alert_table { AlertTable }
import ./alerts { bounded, is_no_further }
import ./header { Header }
import ./unreadable { Unreadable }

pub type Sides {
  pub readonly place: Size,
  floors: List<F32>,
  ceilings: List<F32>,
  varying: List<Size>,  // the positions of the other thresholds
} where floors.size == ceilings.size

// Whether these are the sides that the alert table gives their place.
pub spec fn Sides.are_for(self, header: Header, table: AlertTable, file: [u8]) -> Bool {
  @floors.size == header.shape.forecasts
    and @place < table.places
    and table.threshold_count == header.thresholds.size
    and (every index in @varying { index < header.thresholds.size })
    and @agree(header.thresholds.size, header, table, file)
}

pub fn Sides.read(header: Header, table: AlertTable, file: [u8], place: Size) -> Sides
    fails Unreadable {
  require place < table.places, table.threshold_count == header.thresholds.size

  claim if succeeds {
    result.place == place and result.are_for(header, table, file)
  }

  forecasts = header.shape.forecasts
  var sides = Sides {
    place,
    floors: List.filled(forecasts, -F32.infinity()),
    ceilings: List.filled(forecasts, F32.infinity()),
    varying: [],
  }

  for index, threshold in header.thresholds {
    invariant every earlier in sides.varying { earlier < index }
    invariant sides.agree(index, header, table, file)

    spec before = sides
    if table.is_steady(place, index) {
      tally = table.tally(file, place, 0, index, u8(forecasts))
      threshold.tighten(tally, edit sides.floors, edit sides.ceilings)
    } else {
      sides.varying.push(index)
      proof sides.varying_threshold(before, index, header, table, file)
    }
  }

  sides
}

// Moves a spread's values to the sides of every threshold that the table gives their ranks.
pub inline fn Sides.keep(
  self,
  header: Header,
  table: AlertTable,
  file: [u8],
  hour: Size,
  edit spread: [F32],
) fails Unreadable {
  require spread.size == header.shape.forecasts
  proved require @are_for(header, table, file)

  claim if succeeds {
    every rank, value in spread {
      table.is_restored(
        file,
        header.thresholds,
        spread.size,
        @place,
        hour,
        rank,
        (old spread)[rank],
        value,
      )
    }
  }

  clamp_each(@floors, @ceilings, edit spread)
  for nth, index in @varying {
    // No threshold undoes what the bounds or an earlier one did.
    invariant every rank, value in spread {
      @is_kept(nth, header, table, file, hour, rank, (old spread)[rank], value)
    }

    spec before = spread
    tally = table.tally(file, @place, hour, index, u8(spread.size))
    header.thresholds[index].keep_sides(tally, edit spread)
    proof @next_varying(nth, header, table, file, hour, old spread, before, spread)
  }

  proof @all_are_kept(header, table, file, hour, old spread, spread)
}

simd fn clamp_each(floors: [F32], ceilings: [F32], edit spread: [F32]) {
  require floors.size == ceilings.size == spread.size

  claim every rank, value in spread {
    identical(value, bounded((old spread)[rank], floors[rank], ceilings[rank]))
  }

  for rank in 0..spread.size {
    spread[rank] = bounded(spread[rank], floors[rank], ceilings[rank])
  }
}
