import server/scenarios { set_disk_fault, wait }
import ./helpers { new_team, problem_of, put_lot, with_server }
import ./test_files { file, usual_counts, usual_map, usual_traveler }

with scenarios

test "an uploaded lot is reconciled, wafer by wafer" {
  with_server(() => {
    team = new_team("ann")
    expect put_lot(team.lead, team.lot("A1")).text_at("status") == "queued"
    summary = team.settled("A1")
    expect summary.text_at("status") == "reconciled" and summary.json_at("counts") == usual_counts
    expect summary.json_at("wafers.0.counts")
      == `{"started":4,"good":2,"scrapped":0,"inked":1,"failed":1,"unexplained":0}`
    expect summary.json_at("wafers.1.scrap") == `{"step":"backgrind","cause":"broken"}`
    expect summary.int_at("wafers.1.counts.inked") == 0
    expect team.lead.get("{team.path}/lots").json_at("lots.0.counts") == usual_counts
    expect put_lot(team.lead, team.lot("A1"), good: 4).status() == 409
  })
}

test "a flagged lot has no counts, until corrected files replace it" {
  with_server(() => {
    team = new_team("ann")
    _ = put_lot(team.lead, team.lot("A1"), good: 7, failed: 0)
    summary = team.settled("A1")
    expect summary.text_at("status") == "flagged" and not summary.contains("counts")
    expect summary.json_at("flag")
      == `{"reason":"too_many_good","allowed":6,"final_test":{"good":7,"failed":0}}`

    expect put_lot(team.lead, team.lot("A1")).status() == 202
    expect team.settled("A1").json_at("counts") == usual_counts
  })
}

test "a lot whose files can't be read is rejected, until corrected files replace it" {
  with_server(() => {
    team = new_team("ann")
    files = [usual_map, usual_traveler, file("final_test", ["good,failed", "many,0"])]
    expect problem_of(team.settle("A1", files))
      == "final_test.csv: good: must be a whole number, on line 2"

    expect put_lot(team.lead, team.lot("A1")).status() == 202
    expect team.settled("A1").json_at("counts") == usual_counts
  })
}

test "whatever fails, a lot that was accepted is reconciled" {
  set_time_limit(5m)
  with_server(() => {
    team = new_team("ann")
    reply = simulate(() => {
      sent = put_lot(team.lead, team.lot("A1"))
      wait(1s)
      sent
    })

    // A script that got no answer sends the lot again.
    if reply.end is not :status(202) {
      expect put_lot(team.lead, team.lot("A1")).status() is 200 | 202
    }

    expect team.settled("A1").json_at("counts") == usual_counts
    expect team.lead.get(team.lot("A1/files/1")).bytes() == usual_map.content
    expect team.lead.get(team.lot("A1/dies.csv")).body.lines().size == 13
  })
}

test "a deleted lot's job doesn't settle the lot that takes its name" {
  with_server(() => {
    team = new_team("ann")
    simulate(only: [], () => {
      set_disk_fault(:slow(10ms))
      expect put_lot(team.lead, team.lot("A1"), good: 1).status() == 202
      expect team.lead.delete(team.lot("A1")).status() == 204
      expect put_lot(team.lead, team.lot("A1")).status() == 202
    })

    expect team.settled("A1").json_at("counts") == usual_counts
  })
}

// The scene with a full disk passes even if jobs are given up, so this checks the setting itself.
test "a job is never given up, which would leave its lot queued for good" {
  expect options.give_up is :not_ever
}
