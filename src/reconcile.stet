// Decides where each die of a lot went. Nothing here uses a port, so the same lot always gets the
// same answer.

// A die as its wafer map lists it. `is_bad` means that the map marked it bad.
pub data Die { x: i16, y: i16, bin: u16, is_bad: Bool }

pub type ScrapCause = scrapped | broken
pub data Scrap { step: Text, cause: ScrapCause }

// `unmapped` is how many more dies a lost wafer started with than its maps have. A short start list
// can stand for millions of those, so they're never kept one by one.
pub data Wafer { name: Text, scrap: Scrap?, dies: List<Die>, unmapped: u32 = 0 }
  where unmapped == 0 or scrap is not none

pub fn Wafer.started(self) -> Int { @dies.size + @unmapped }

// A part is a die that was assembled, and then reached final test.
pub data PartCounts { good: u32, failed: u32 }

pub type PartsByWafer = Map<Text, PartCounts>

// Final test gives the lot's totals, or else each tested wafer's counts under its name.
pub type TestResults = by_lot(PartCounts) | by_wafer(PartsByWafer)

// What a lot's files say, once they're lined up.
pub data Evidence { wafers: List<Wafer>, test_results: TestResults }

// The maps and the traveler say which dies were scrapped or inked. Final test only says how many
// met each other fate, so those are allocated among the dies that went to assembly.
pub table Fate | basis: Str {
  good         | "allocated"
  scrapped     | "traced"
  inked        | "traced"
  failed       | "allocated"
  unexplained  | "allocated"
}

// `fates[i]` is what became of `wafer.dies[i]`. Its unmapped dies follow those, and were scrapped.
pub data AttributedWafer { wafer: Wafer, fates: List<Fate> } where fates.size == wafer.dies.size

pub fn AttributedWafer.fate_at(self, at: Size) -> Fate { @fates.get(at) else :scrapped }

pub type FlagReason = too_many_good | too_many_tested

// `allowed` is how many dies were neither scrapped nor inked. The numbers are those of `wafer`, or
// the whole lot's if that's none. These fields are stored, and sent in replies, under these names.
pub data Flag { reason: FlagReason, allowed: Size, final_test: PartCounts, wafer: Text? = none }

pub type Verdict = reconciled(List<AttributedWafer>) | flagged(Flag)

// How many parts the maps and the traveler allow final test to have seen.
spec fn parts_allowed(wafers: [Wafer]) -> Int {
  wafers.sum(wafer => if wafer.scrap is none { wafer.dies.count(die => not die.is_bad) } else { 0 })
}

spec fn total(wafers: [AttributedWafer], wanted: Fate) -> Int {
  wafers.sum(each => {
    each.fates.count(fate => fate == wanted)
      + if wanted is :scrapped { each.wafer.unmapped } else { 0 }
  })
}

// A scrapped wafer's dies are all scrapped. Any other die is inked just if its map marked it bad.
spec fn is_traced(wafer: Wafer, fates: [Fate]) -> Bool {
  fates.size == wafer.dies.size and every i in 0..fates.size {
    (fates[i] == :scrapped) == (wafer.scrap is not none)
      and (fates[i] == :inked) == (wafer.scrap is none and wafer.dies[i].is_bad)
  }
}

// Every die is still there, and has one fate.
spec fn keeps_dies(attributed: [AttributedWafer], wafers: [Wafer]) -> Bool {
  attributed.size == wafers.size and every i in 0..wafers.size {
    attributed[i].wafer == wafers[i] and is_traced(wafers[i], attributed[i].fates)
  }
}

spec fn is_too_many(parts: PartCounts, allowed: Int) -> Bool {
  Int(parts.good) + Int(parts.failed) > allowed
}

spec fn explains(flag: Flag, parts: PartCounts, allowed: Int) -> Bool {
  is_too_many(parts, allowed)
    and flag.allowed == allowed
    and flag.final_test == parts
    and (flag.reason == :too_many_good) == (parts.good > allowed)
}

spec fn has_parts(wafers: [AttributedWafer], parts: PartCounts, allowed: Int) -> Bool {
  total(wafers, :good) == parts.good
    and total(wafers, :failed) == parts.failed
    and total(wafers, :unexplained) == allowed - parts.good - parts.failed
}

// A wafer with no row had no parts tested.
pub spec fn parts_of(wafer: Wafer, rows: PartsByWafer) -> PartCounts {
  rows.get(wafer.name) else PartCounts { good: 0, failed: 0 }
}

spec fn fits(wafer: Wafer, rows: PartsByWafer) -> Bool {
  not is_too_many(parts_of(wafer, rows), parts_allowed([wafer]))
}

spec fn verdict_matches_totals(verdict: Verdict, wafers: [Wafer], totals: PartCounts) -> Bool {
  allowed = parts_allowed(wafers)
  match verdict {
    :flagged(flag) => explains(flag, totals, allowed) and flag.wafer is none
    :reconciled(shared) => not is_too_many(totals, allowed) and has_parts(shared, totals, allowed)
  }
}

// The flag is for the first wafer that doesn't fit. If they all do, each has its own row's parts.
spec fn verdict_matches_rows(verdict: Verdict, wafers: [Wafer], rows: PartsByWafer) -> Bool {
  match verdict {
    :flagged(flag) => any at in 0..wafers.size {
      flag.wafer == wafers[at].name
        and explains(flag, parts_of(wafers[at], rows), parts_allowed([wafers[at]]))
        and every i in 0..at { fits(wafers[i], rows) }
    }
    :reconciled(shared) => every each in shared {
      fits(each.wafer, rows)
        and has_parts([each], parts_of(each.wafer, rows), parts_allowed([each.wafer]))
    }
  }
}

pub fn reconcile(lot: Evidence) -> Verdict uses nothing {
  claim if result is :reconciled(wafers) { keeps_dies(wafers, lot.wafers) }
  claim match lot.test_results {
    :by_lot(totals) => verdict_matches_totals(result, lot.wafers, totals)
    :by_wafer(rows) => verdict_matches_rows(result, lot.wafers, rows)
  }

  // The harm: a yield review is never shown more good dies than could have been built.
  claim if result is :reconciled(wafers) { total(wafers, :good) <= parts_allowed(lot.wafers) }

  match lot.test_results {
    :by_lot(totals) => share_out(lot.wafers, totals)
    :by_wafer(rows) => share_out_by_wafer(lot.wafers, rows)
  }
}

// Treats each wafer as a lot of its own.
fn share_out_by_wafer(wafers: [Wafer], rows: PartsByWafer) -> Verdict {
  claim verdict_matches_rows(result, wafers, rows)
  claim if result is :reconciled(shared) { keeps_dies(shared, wafers) }

  var attributed = List<AttributedWafer>()
  for at, wafer in wafers {
    parts = rows.get(wafer.name) else PartCounts { good: 0, failed: 0 }
    match share_out(wafers[at..at + 1], parts) {
      :flagged(flag) => return :flagged(Flag { ..flag, wafer: wafer.name })
      :reconciled(alone) => attributed.extend(alone)
    }
  }

  :reconciled(attributed)
}

// Spreads the parts evenly over the wafers' dies that went to assembly.
fn share_out(wafers: [Wafer], parts: PartCounts) -> Verdict {
  claim verdict_matches_totals(result, wafers, parts)
  claim if result is :reconciled(shared) { keeps_dies(shared, wafers) }

  PartCounts { good, failed } = parts
  assembled = count_assembled(wafers)
  unexplained = Size.of(assembled - good - failed) else {
    reason: FlagReason = if good > assembled { :too_many_good } else { :too_many_tested }
    return :flagged(Flag { reason, allowed: assembled, final_test: parts })
  }

  whole = Shares { good, failed, unexplained }
  var left = copy whole, attributed = List<AttributedWafer>()
  for at, wafer in wafers {
    invariant left.size() == parts_allowed(wafers[at..])
    invariant total(attributed, :good) + left.good == good
    invariant total(attributed, :failed) + left.failed == failed
    invariant total(attributed, :unexplained) + left.unexplained == unexplained
    invariant keeps_dies(attributed, wafers[..at])

    attributed.push(AttributedWafer { wafer, fates: attribute(wafer, whole, edit left) })
  }

  :reconciled(attributed)
}

fn count_assembled(wafers: [Wafer]) -> Size {
  claim result == parts_allowed(wafers)

  wafers.sum(wafer => wafer.assembled())
}

fn Wafer.assembled(self) -> Size {
  if @scrap is none { @dies.count(die => not die.is_bad) } else { 0 }
}

// Returns the fate of each of the wafer's dies. Those that went to assembly take theirs from
// `left`.
fn attribute(wafer: Wafer, whole: Shares, edit left: Shares) -> List<Fate> {
  proved require left.size() >= wafer.assembled()
  claim is_traced(wafer, result)
  claim left.size() == (old left).size() - wafer.assembled()
  claim result.count(fate => fate == :good) == old left.good - left.good
  claim result.count(fate => fate == :failed) == old left.failed - left.failed
  claim result.count(fate => fate == :unexplained) == old left.unexplained - left.unexplained

  if wafer.scrap is not none { return List.filled(wafer.dies.size, Fate.scrapped) }

  var fates = List<Fate>()
  for at, die in wafer.dies {
    invariant left.size() == (old left).size() - wafer.dies[..at].count(each => not each.is_bad)

    fates.push(if die.is_bad { :inked } else { left.take_next(whole) })
  }

  fates
}

// How many of the dies that went to assembly meet each fate.
data Shares { good: Size, failed: Size, unexplained: Size }

spec fn Shares.size(self) -> Int { @good + @failed + @unexplained }

// Takes one die from the share that's furthest behind. That spreads each fate evenly, so that no
// wafer is blamed for a loss just because it comes last.
fn Shares.take_next(edit self, whole: Shares) -> Fate {
  proved require @size() > 0

  good = Progress { left: @good, whole: whole.good }
  failed = Progress { left: @failed, whole: whole.failed }
  unexplained = Progress { left: @unexplained, whole: whole.unexplained }
  if @good > 0 and not failed.is_behind(good) and not unexplained.is_behind(good) {
    @good -= 1
    :good
  } else if @failed > 0 and not unexplained.is_behind(failed) {
    @failed -= 1
    :failed
  } else {
    @unexplained -= 1
    :unexplained
  }
}

data Progress { left: Size, whole: Size }

// Whether this share's next die is due before the other's. A die is due at the middle of its slice
// of the share, which puts a lone loss in the middle of the lot.
fn Progress.is_behind(self, other: Progress) -> Bool {
  if @left == 0 { return false }
  other.left == 0 or i128(2 * @left - 1) * other.whole > i128(2 * other.left - 1) * @whole
}

// How many dies met each fate. A `Size` can't be negative.
pub data Counts {
  started: Size = 0,
  good: Size = 0,
  scrapped: Size = 0,
  inked: Size = 0,
  failed: Size = 0,
  unexplained: Size = 0,
} where started == good + scrapped + inked + failed + unexplained

pub fn count(wafers: [AttributedWafer]) -> Counts {
  claim result.started == wafers.sum(each => each.wafer.dies.size + each.wafer.unmapped)
  claim result.good == total(wafers, :good)
  claim result.scrapped == total(wafers, :scrapped)
  claim result.inked == total(wafers, :inked)
  claim result.failed == total(wafers, :failed)
  claim result.unexplained == total(wafers, :unexplained)

  Counts {
    started: wafers.sum(each => each.wafer.started()),
    good: count_fate(wafers, :good),
    scrapped: count_fate(wafers, :scrapped) + wafers.sum(each => Int(each.wafer.unmapped)),
    inked: count_fate(wafers, :inked),
    failed: count_fate(wafers, :failed),
    unexplained: count_fate(wafers, :unexplained),
  }
}

fn count_fate(wafers: [AttributedWafer], wanted: Fate) -> Size {
  wafers.sum(wafer => wafer.fates.count(fate => fate == wanted))
}

// The counts are tested against their `where` as they're built. This shows that they always pass.
pub proof fn every_die_is_counted_once(wafers: [AttributedWafer]) {
  claim wafers.sum(each => each.wafer.dies.size + each.wafer.unmapped)
    == total(wafers, :good)
      + total(wafers, :scrapped)
      + total(wafers, :inked)
      + total(wafers, :failed)
      + total(wafers, :unexplained)
}
