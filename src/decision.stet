// Works out what's stored for a lot, from its files and nothing else.
import ./bulk
import ./lot { Report, Status, TestScope, WaferSummary }
import ./lot_files { Sources }
import ./reconcile { AttributedWafer, Verdict }

// The wafers are encoded beforehand, since other writers wait for the change that saves them.
pub data Outcome { status: Status, encoded_wafers: List<List<u8>> = [] }

// The summary of one wafer has its name, its scrap and a count of its own dies' fates.
spec fn sums_up(summary: WaferSummary, attributed: AttributedWafer) -> Bool {
  summary.wafer == attributed.wafer.name
    and summary.scrap == attributed.wafer.scrap
    and summary.counts.started == attributed.wafer.dies.size + attributed.wafer.unmapped
    and summary.counts.good == attributed.fates.count(fate => fate == :good)
    and summary.counts.scrapped
      == attributed.fates.count(fate => fate == :scrapped) + attributed.wafer.unmapped
    and summary.counts.inked == attributed.fates.count(fate => fate == :inked)
    and summary.counts.failed == attributed.fates.count(fate => fate == :failed)
    and summary.counts.unexplained == attributed.fates.count(fate => fate == :unexplained)
}

// The wafers' counts add up to the lot's.
spec fn adds_up(report: Report) -> Bool {
  report.counts.started == report.wafers.sum(wafer => wafer.counts.started)
    and report.counts.good == report.wafers.sum(wafer => wafer.counts.good)
    and report.counts.scrapped == report.wafers.sum(wafer => wafer.counts.scrapped)
    and report.counts.inked == report.wafers.sum(wafer => wafer.counts.inked)
    and report.counts.failed == report.wafers.sum(wafer => wafer.counts.failed)
    and report.counts.unexplained == report.wafers.sum(wafer => wafer.counts.unexplained)
}

spec fn reports_on(report: Report, wafers: [AttributedWafer]) -> Bool {
  adds_up(report)
    and report.wafers.size == wafers.size
    and every i in 0..wafers.size { sums_up(report.wafers[i], wafers[i]) }
}

// The outcome has the verdict's flag, or else its summary and all of its dies.
spec fn records(outcome: Outcome, verdict: Verdict) -> Bool {
  match verdict {
    :flagged(flag) => outcome.status == :flagged(flag) and outcome.encoded_wafers.is_empty()
    :reconciled(wafers) => outcome.status is :reconciled(report)
      and reports_on(report, wafers)
      and outcome.encoded_wafers.size == wafers.size
      and every i in 0..wafers.size { bulk.spells_wafer(outcome.encoded_wafers[i], wafers[i]) }
  }
}

pub fn decide(sources: Sources) -> Outcome uses nothing {
  claim if lot_files.read(sources) fails rejection {
    result.status == :rejected(rejection) and result.encoded_wafers.is_empty()
  }

  claim if lot_files.read(sources) returns evidence {
    records(result, reconcile.reconcile(evidence))
  }

  // The harm: the summary shows a yield that final test didn't report, or dies that the files don't
  // have.
  claim if result.status is :reconciled(report) {
    lot_files.read(sources) returns evidence
      and report.counts.started == evidence.wafers.sum(wafer => wafer.dies.size + wafer.unmapped)
      and if evidence.test_results is :by_lot(totals) {
        report.counts.good == totals.good and report.counts.failed == totals.failed
      }
  }

  // The harm: a reader takes a wafer's even share for its own counts.
  claim if result.status is :reconciled(report) and lot_files.read(sources) returns evidence {
    (report.test_counts is :by_wafer) == (evidence.test_results is :by_wafer(_))
  }

  // The harm: a wafer is credited with another's parts.
  claim if result.status is :reconciled(report)
      and lot_files.read(sources) returns evidence
      and evidence.test_results is :by_wafer(rows) {
    every wafer in report.wafers {
      wafer.counts.good == (rows.get(wafer.wafer)?.good else 0)
        and wafer.counts.failed == (rows.get(wafer.wafer)?.failed else 0)
    }
  }

  // The harm: a scrapped wafer's summary shows dies that were inked, or that reached final test.
  claim if result.status is :reconciled(report) {
    every wafer in report.wafers {
      wafer.counts.scrapped == if wafer.scrap is none { 0 } else { wafer.counts.started }
    }
  }

  evidence = lot_files.read(sources) catch rejection {
    return Outcome { status: :rejected(rejection) }
  }

  scope: TestScope = if evidence.test_results is :by_wafer(_) { :by_wafer } else { :by_lot }
  match reconcile.reconcile(evidence) {
    :flagged(flag) => Outcome { status: :flagged(flag) }
    :reconciled(wafers) => Outcome {
      status: :reconciled(report_on(wafers, scope)),
      encoded_wafers: wafers.map(bulk.encode_wafer),
    }
  }
}

fn report_on(wafers: [AttributedWafer], scope: TestScope) -> Report {
  claim reports_on(result, wafers)
  claim result.counts == reconcile.count(wafers) and result.test_counts == scope

  (counts, summaries) = (reconcile.count(wafers), wafers.map(summarize))
  prove counts.started == summaries.sum(wafer => wafer.counts.started)
  prove counts.good == summaries.sum(wafer => wafer.counts.good)
  prove counts.scrapped == summaries.sum(wafer => wafer.counts.scrapped)
  prove counts.inked == summaries.sum(wafer => wafer.counts.inked)
  prove counts.failed == summaries.sum(wafer => wafer.counts.failed)
  prove counts.unexplained == summaries.sum(wafer => wafer.counts.unexplained)
  Report { counts, wafers: summaries, test_counts: scope }
}

fn summarize(attributed: AttributedWafer) -> WaferSummary {
  claim sums_up(result, attributed)

  WaferSummary {
    wafer: attributed.wafer.name,
    scrap: attributed.wafer.scrap,
    counts: reconcile.count([attributed]),
  }
}
