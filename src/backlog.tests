import system
import tasks
import server/scenarios { becomes_true, day, kill, set_disk_fault, start, wait }
import ./helpers { TestTeam, new_team, put_lot }
import ./main as service
import ./test_files { usual_counts }

with scenarios

fn count_queued(team: TestTeam) -> Int {
  team.lead.get("{team.path}/lots?limit=500").body.count(`"status":"queued"`)
}

// Work takes no time in a scene, so a backlog only builds up while the jobs are off.
// This has to be named main, or a restart would keep the last run's providers.
fn main() -> u8 {
  service.serve(runs_jobs: Env.get("JOBS") == "on") catch _ { return 1 }
  0
}

test "one team's hundred lots don't keep another team's lot waiting" {
  set_time_limit(2m)
  scenarios.run(main, () => {
    (busy, urgent) = (new_team("ann"), new_team("bo"))
    statuses = tasks.map_index(100, n => put_lot(busy.lead, busy.lot("A{n}")).status())
    expect statuses.all(status => status == 202)

    kill()
    set_disk_fault(:slow(100ms))  // so that each job takes a while
    start(["JOBS=on"])
    backlog = count_queued(busy)
    _ = put_lot(urgent.lead, urgent.lot("B1"))
    expect urgent.settled("B1").json_at("counts") == usual_counts
    expect backlog >= 90 and count_queued(busy) >= backlog - 10

    for n in 0..100 {
      expect busy.settled("A{n}").json_at("counts") == usual_counts
    }
  })
}

// Jobs that run together are saved by one sync, so on a slow disk they're seen to end together.
test "up to four lots are reconciled at once, and at most two of one team's" {
  set_time_limit(2m)

  // The queue keeps its last worker for a team that has no job running.
  (team_count, at_once) = each((1, 2), (2, 3), (3, 3), (6, 4))
  scenarios.run(main, () => {
    teams = List.filled_by(team_count, n => new_team("lead{n}"))
    for team in teams {
      for n in 0..8 { _ = put_lot(team.lead, team.lot("A{n}")) }
    }

    kill()
    set_disk_fault(:slow(100ms))
    start(["JOBS=on"])
    set_disk_fault(:slow(2s))
    var queued = teams.sum(team => count_queued(team)), ended = List<Int>()
    expect becomes_true(5m, () => {
      now = teams.sum(team => count_queued(team))
      if now < queued { ended.push(queued - now) }
      queued = now
      now == 0
    })

    expect ended.max() == at_once
  })
}

test "a lot is still reconciled after the disk has been full for a week" {
  set_time_limit(2m)
  scenarios.run(main, () => {
    team = new_team("ann")
    expect put_lot(team.lead, team.lot("A1")).status() == 202

    kill()
    set_disk_fault(:full)
    start(["JOBS=on"])
    wait(day * 7)
    expect count_queued(team) == 1

    set_disk_fault(:ok)
    expect becomes_true(24h, () => count_queued(team) == 0)
    expect team.settled("A1").json_at("counts") == usual_counts
  })
}
