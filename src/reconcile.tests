// Returns a wafer whose dies are in one row, with an x in `map` for each bad one.
fn wafer_of(map: Str, scrap: Scrap? = none) -> Wafer {
  var dies = List<Die>()
  for x, mark in map.bytes {
    dies.push(Die { x: i16(x), y: 0, bin: 1, is_bad: mark == 'x' })
  }

  Wafer { name: "W", scrap, dies }
}

fn verdict_of(wafers: [Wafer], good: u32, failed: u32) -> Verdict {
  reconcile(Evidence { wafers, test_results: :by_lot(PartCounts { good, failed }) })
}

fn attributed(wafers: [Wafer], good: u32, failed: u32) -> List<AttributedWafer> {
  :reconciled(result) = verdict_of(wafers, good, failed) else panic("the lot was flagged")
  result
}

fn small_lot() -> List<Wafer> {
  [wafer_of("..x."), wafer_of("x.x.", Scrap { step: "etch", cause: :broken }), wafer_of("...x")]
}

test "each missing die is scrapped, inked, failed or unexplained" {
  wafers = attributed(small_lot(), good: 3, failed: 2)
  expect count(wafers)
    == Counts { started: 12, good: 3, scrapped: 4, inked: 2, failed: 2, unexplained: 1 }
  expect wafers[0].fates == [:good, :failed, :inked, :good]
  expect wafers[1].fates == [:scrapped, :scrapped, :scrapped, :scrapped]
  expect wafers[2].fates == [:unexplained, :failed, :good, :inked]
}

test "a lot is flagged as soon as final test reports one part too many" {
  expect verdict_of(small_lot(), 6, 0) is :reconciled(_)
  expect verdict_of(small_lot(), 0, 6) is :reconciled(_)
  expect verdict_of(small_lot(), 7, 0) is :flagged(Flag { reason: :too_many_good, allowed: 6, .. })
  expect verdict_of(small_lot(), 6, 1) is :flagged(Flag { reason: :too_many_tested, .. })
  expect verdict_of(small_lot(), u32.max_value(), u32.max_value()) is :flagged(_)
}

test "a lot with nothing left to test is reconciled" {
  expect count(attributed([], 0, 0)) == Counts {}
  expect count(attributed(small_lot()[1..2], 0, 0)) == Counts { started: 4, scrapped: 4 }
}

test "a lost wafer's unmapped dies are scrapped, and take no room" {
  lost = Wafer { ..small_lot()[1], unmapped: 4_000_000 }
  wafers = attributed([small_lot()[0], lost], good: 3, failed: 0)
  expect count(wafers) == Counts { started: 4_000_008, good: 3, scrapped: 4_000_004, inked: 1 }
  expect wafers[1].fates.size == 4
}

test "wafers that are alike get nearly equal shares" (good: u8, failed: u8) {
  wafers = attributed(List.filled(5, wafer_of(".".repeat(110))), good, failed)
  lot = count(wafers)
  for at in 0..5 {
    share = count(wafers[at..at + 1])
    expect (share.good * 5 - lot.good).abs() < 10
    expect (share.failed * 5 - lot.failed).abs() < 10
    expect (share.unexplained * 5 - lot.unexplained).abs() < 10
  }
}

test "a wafer's own parts are spread evenly within it" (good: u8, failed: u8) {
  wafers = [Wafer { ..wafer_of("...."), name: "untested" }, wafer_of(".".repeat(550))]
  test_results = TestResults.by_wafer(Map.of_pairs([("W", PartCounts { good, failed })]))
  :reconciled(shared) = reconcile(Evidence { wafers, test_results }) else panic("it was flagged")
  expect shared[0].fates == List.filled(4, Fate.unexplained)
  for fifth in shared[1].fates.chunks(110) {
    expect (fifth.count(fate => fate == :good) * 5 - good).abs() < 10
    expect (fifth.count(fate => fate == :failed) * 5 - failed).abs() < 10
  }
}
