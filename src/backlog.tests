import system
import tasks
import server/scenarios { kill, set_disk_fault, start }
import ./helpers { TestTeam, new_team, put_lot, usual_counts }
import ./main as service

with scenarios

fn count_queued(team: TestTeam) -> Int {
  team.lead.get("{team.path}/lots?limit=500").body.count(`"status":"queued"`)
}

// Work takes no time in a scene, so a backlog only builds up while the jobs are off.
// This has to be named main, or a restart would keep the last run's providers.
fn main() -> u8 {
  service.serve(runs_jobs: Env.get("JOBS") == "on") catch _ { return 1 }
  0
}

test "one team's hundred lots don't keep another team's lot waiting" {
  set_time_limit(2m)
  scenarios.run(main, () => {
    (busy, urgent) = (new_team("ann"), new_team("bo"))
    statuses = tasks.map_index(100, n => put_lot(busy.lead, busy.lot("A{n}")).status())
    expect statuses.all(status => status == 202)

    kill()
    set_disk_fault(:slow(100ms))  // so that each job takes a while
    start(["JOBS=on"])
    backlog = count_queued(busy)
    _ = put_lot(urgent.lead, urgent.lot("B1"))
    expect urgent.settled("B1").json_at("counts") == usual_counts
    expect backlog >= 90 and count_queued(busy) >= backlog - 10

    for n in 0..100 {
      expect busy.settled("A{n}").json_at("counts") == usual_counts
    }
  })
}
