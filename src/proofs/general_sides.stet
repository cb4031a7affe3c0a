part of general_sides

// Whether a value is within its rank's bounds, and on its sides of the first varying thresholds.
spec fn Sides.admit(
  self,
  count: Int,
  header: Header,
  table: AlertTable,
  file: [u8],
  hour: Int,
  rank: Int,
  value: F32,
) -> Bool {
  0 <= rank < @floors.size
    and 0 <= count <= @varying.size
    and @floors[rank] <= value <= @ceilings[rank]
    and every index in @varying[..count] {
      index < header.thresholds.size
        and header.thresholds[index].side_of(value)
          == table.counts(file, @place, hour, index).side_of(header.shape.forecasts, rank)
    }
}

// Whether these sides admit just the values that the table does, for the first thresholds.
spec fn Sides.agree(self, count: Int, header: Header, table: AlertTable, file: [u8]) -> Bool {
  opaque
  0 <= count <= header.thresholds.size and every hour: Int {
    every rank in 0..header.shape.forecasts {
      every value: F32 {
        @admit(@varying.size, header, table, file, hour, rank, value) == table.has_sides(
          file,
          header.thresholds[..count],
          header.shape.forecasts,
          @place,
          hour,
          rank,
          value,
        )
      }
    }
  }
}

// `AlertTable.is_restored`, after the first varying thresholds.
spec fn Sides.is_kept(
  self,
  count: Int,
  header: Header,
  table: AlertTable,
  file: [u8],
  hour: Int,
  rank: Int,
  rounded: F32,
  value: F32,
) -> Bool {
  opaque
  rounded.is_nan() or every original: F32 {
    if @admit(count, header, table, file, hour, rank, original) {
      @admit(count, header, table, file, hour, rank, value)
        and is_no_further(value, rounded, original)
    }
  }
}

proof fn Sides.varying_threshold(
  self,
  before: Sides,
  index: Size,
  header: Header,
  table: AlertTable,
  file: [u8],
) {
  require index < header.thresholds.size, before.agree(index, header, table, file)
  require @place == before.place, @varying == before.varying + [index]
  require identical(@floors, before.floors), identical(@ceilings, before.ceilings)

  claim @agree(index + 1, header, table, file)
}

// A value only moves toward its original, so it stays on the sides that the two already share.
proof fn Sides.next_varying(
  self,
  nth: Size,
  header: Header,
  table: AlertTable,
  file: [u8],
  hour: Int,
  rounded: [F32],
  before: [F32],
  after: [F32],
) {
  require nth < @varying.size, @varying[nth] < header.thresholds.size
  require rounded.size == before.size == after.size == header.shape.forecasts
  require every rank, value in before {
    @is_kept(nth, header, table, file, hour, rank, rounded[rank], value)
  }

  require every rank, value in after {
    side = table.counts(file, @place, hour, @varying[nth]).side_of(after.size, rank)
    header.thresholds[@varying[nth]].moves_to(side, before[rank], value)
  }

  claim every rank, value in after {
    @is_kept(nth + 1, header, table, file, hour, rank, rounded[rank], value)
  }
}

proof fn Sides.all_are_kept(
  self,
  header: Header,
  table: AlertTable,
  file: [u8],
  hour: Int,
  rounded: [F32],
  spread: [F32],
) {
  require @are_for(header, table, file), rounded.size == spread.size == header.shape.forecasts
  require every rank, value in spread {
    @is_kept(@varying.size, header, table, file, hour, rank, rounded[rank], value)
  }

  claim every rank, value in spread {
    table.is_restored(
      file,
      header.thresholds,
      spread.size,
      @place,
      hour,
      rank,
      rounded[rank],
      value,
    )
  }
}
