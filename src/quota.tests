import tasks
import server/attachments
import server/scenarios
import ./helpers { new_team, put_lot }
import ./main as service
import ./test_files { totals, usual_counts, usual_map, usual_traveler }
import ./uploads

with scenarios

// The bytes in the files that `put_lot` sends.
const lot_size = [usual_map, usual_traveler, totals(3, 2)].sum(file => file.content.size)

// The real server, with room for just two lots in each team.
fn main() -> u8 {
  limits = attachments.Options { ..uploads.file_limits, max_bytes_per_owner: 2 * lot_size }
  service.serve(runs_jobs: true, limits) catch _ { return 1 }
  0
}

test "the real quota is 100 GiB, and has room for the files of 20,000 lots" {
  expect uploads.file_limits.max_bytes_per_owner == 107_374_182_400
  expect uploads.file_limits.max_files_per_owner >= 20_000 * 203
}

test "a team may fill its quota to the last byte, and gets 403 for one more" {
  scenarios.run(main, () => {
    team = new_team("ann")
    expect put_lot(team.lead, team.lot("A1")).status() == 202
    expect put_lot(team.lead, team.lot("A2"), good: 10).status() == 403
    expect team.lead.get(team.lot("A2")).status() == 404

    expect put_lot(team.lead, team.lot("A2")).status() == 202
    expect team.settled("A2").json_at("counts") == usual_counts
  })
}

test "the quota is the team's, whoever uploads, and a deleted lot gives its share back" {
  scenarios.run(main, () => {
    (team, other) = (new_team("ann"), new_team("bo"))
    (script, _) = team.new_key("tester")
    _ = other.set_role("ann", "engineer")
    for name in ["A1", "A2"] { expect put_lot(team.lead, team.lot(name)).status() == 202 }
    expect put_lot(script, team.lot("A3")).status() == 403
    expect put_lot(team.lead, other.lot("B1")).status() == 202

    expect team.lead.delete(team.lot("A1")).status() == 204
    expect put_lot(script, team.lot("A3")).status() == 202
  })
}

test "a team whose quota is full can still send a lot again, or correct a flagged one" {
  scenarios.run(main, () => {
    team = new_team("ann")
    _ = put_lot(team.lead, team.lot("A1"))
    _ = put_lot(team.lead, team.lot("A2"), good: 7)
    expect team.settled("A2").text_at("status") == "flagged"

    expect put_lot(team.lead, team.lot("A1")).status() == 200
    expect put_lot(team.lead, team.lot("A2")).status() == 202
    expect team.settled("A2").json_at("counts") == usual_counts
  })
}

test "uploads that race for the last of the quota don't overfill it" {
  scenarios.run(main, () => {
    team = new_team("ann")
    _ = put_lot(team.lead, team.lot("A0"))
    statuses = simulate(only: [], () => {
      tasks.map_index(2, n => put_lot(team.lead, team.lot("B{n}")).status())
    })

    expect statuses.sorted() == [202, 403]
  })
}
