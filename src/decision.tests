import ./test_files { source }

// A job's turn to save, and so another team's wait for it, goes by these bytes.
test "a start list of 5,000,000 dies comes to a few bytes to store" {
  outcome = decide(Sources {
    maps: [],
    traveler: source("traveler.csv", "step,scrapped,broken\netch,W1,\n"),
    final_test: source("test.csv", "good,failed\n0,0\n"),
    starts: source("starts.csv", "wafer,dies\nW1,5000000\n"),
  })

  expect outcome.status is :reconciled(report) and report.counts.scrapped == 5_000_000
  expect outcome.encoded_wafers.sum(wafer => wafer.size) < 100
}
