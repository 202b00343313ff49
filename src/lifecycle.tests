// Runs generated uploads, deletions and crashes on the server and on a plain map of lots.
import server/scenarios { power_loss, start }
import ./helpers { TestTeam, new_team, put_lot, with_server }

with scenarios

// Both teams use the same name for their lot.
type Owner = ann | bo

table Files  | good: Int | status: Str {
  three_good | 3         | "reconciled"
  four_good  | 4         | "reconciled"
  too_many   | 7         | "flagged"
  unreadable | -1        | "rejected"
}

type Action = upload(Owner, Files) | delete(Owner) | cut_power
type Actions = List<Action> where it.size <= 10

fn check_lot(team: TestTeam, expected: Files?) {
  files = expected else {
    expect team.lead.get(team.lot("A1")).status() == 404
    return
  }

  summary = team.settled("A1")
  expect summary.text_at("status") == files.status
  expect team.lead.get(team.lot("A1/files/3")).body == "good,failed\n{files.good},2\n"
  sheet = team.lead.get(team.lot("A1/dies.csv"))
  if files.status == "reconciled" {
    expect summary.int_at("counts.good") == files.good and sheet.body.count(",good,") == files.good
  } else {
    expect sheet.status() == 409
  }
}

test "each team's lot has the result of the last files that were accepted for it" (
  actions: Actions,
) {
  set_time_limit(3m)
  with_server(() => {
    teams = [new_team("ann"), new_team("bo")]
    var model = Map<Owner, Files>()
    for action in actions {
      match action {
        :upload(owner, files) => {
          team = teams[Int(owner)]
          expected = match model.get(owner) {
            some(held) if held == files => 200
            some(held) if held.status == "reconciled" => 409
            else => 202
          }

          // A flagged or rejected lot can only be replaced once it's known to be so.
          if model.has(owner) { _ = team.settled("A1") }
          expect put_lot(team.lead, team.lot("A1"), files.good).status() == expected
          if expected == 202 { model[owner] = files }
        }
        :delete(owner) => {
          team = teams[Int(owner)]
          expected = if model.swap_remove(owner) is none { 404 } else { 204 }
          expect team.lead.delete(team.lot("A1")).status() == expected
        }
        :cut_power => {
          power_loss()
          start([])
        }
      }
    }

    for owner in Owner.all { check_lot(teams[Int(owner)], model.get(owner)) }
  })
}
