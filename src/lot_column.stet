// Finds a wafer whose rows name two lots in the maps' `lot` column.
part of lot_files

// No two rows of one wafer name different lots.
spec fn keeps_lots_apart(rows: [NumberedRow]) -> Bool {
  every a in rows {
    every b in rows {
      a.row.wafer != b.row.wafer or a.row.lot is none or b.row.lot is none or a.row.lot == b.row.lot
    }
  }
}

// The lot of each wafer that has a row that names one.
type LotsByWafer = Map<Text, Text>

spec fn holds_lots(lots: LotsByWafer, rows: [NumberedRow]) -> Bool {
  every each in rows {
    each.row.lot is none or lots.get(each.row.wafer) == each.row.lot
  }
}

spec fn keeps_lots(now: LotsByWafer, before: LotsByWafer) -> Bool {
  every wafer, lot in before { now.get(wafer) == lot }
}

// The first lot that a wafer's rows name is kept in `lots`, and each later one has to match it.
fn require_one_lot(row: MapRow, edit lots: LotsByWafer) {
  claim keeps_lots(lots, old lots)
  claim if succeeds { row.lot is none or lots.get(row.wafer) == row.lot }

  lot = row.lot else return
  earlier = lots.get_or_insert_by(row.wafer, () => lot)
  if earlier != lot {
    names = [earlier.first_bytes(64), lot.first_bytes(64)].sorted().join(" and ")
    fail Rejection { reason: "wafer {row.wafer} has rows from two lots, {names}" }
  }
}
