// One team clears out old lots while it and another team upload. The disk is slow, so that freeing
// the deleted files takes a while.
import tasks
import server/scenarios { set_disk_fault, wait }
import ./helpers { TestTeam, maps, new_team, put_form, traveler, usual_counts, with_server }

with scenarios

// Each has 200 maps, so that a few lots leave many files to free.
fn add_old_lots(team: TestTeam, count: Int) {
  var parts: List<(Str, Str)> = [("traveler", traveler), ("final_test", "good,failed\n0,0\n")]
  for _ in 0..200 { parts.push(("map", maps)) }
  for n in 0..count {
    expect put_form(team.lead, team.lot("old{n}"), parts).status() == 202
    _ = team.settled("old{n}")
  }
}

fn delete_old_lots(team: TestTeam, count: Int) {
  tasks.each_index(count, n => {
    expect team.lead.delete(team.lot("old{n}")).status() == 204
    expect team.lead.get(team.lot("old{n}")).status() == 404
  })
}

// A large lot is one that's saved alone.
type LotSize = small | large

// The body takes a second to send.
fn upload(team: TestTeam, name: Str, size: LotSize) -> Int {
  note = if size is :large { "x".repeat(16 << 20) } else { "" }
  final_test = "good,failed,note\n3,2,{note}\n"
  parts: List<(Str, Str)> = [("map", maps), ("traveler", traveler), ("final_test", final_test)]
  put_form(team.lead.with_timeout(20m).with_slow_body(1s), team.lot(name), parts).status()
}

fn time_to_reconcile(team: TestTeam, name: Str, size: LotSize) -> Duration {
  began = Clock.monotonic()
  expect upload(team, name, size) == 202
  expect team.settled(name).json_at("counts") == usual_counts
  Clock.monotonic() - began
}

test "a large upload after a clear-out gets 202, and another team's lot doesn't wait for it" {
  set_time_limit(3m)
  with_server(() => {
    (busy, urgent) = (new_team("ann"), new_team("bo"))
    add_old_lots(busy, 16)
    set_disk_fault(:slow(500ms))
    usual = time_to_reconcile(urgent, "B0", :small)

    delete_old_lots(busy, 16)
    (own, other) = tasks.all(
      () => time_to_reconcile(busy, "A1", :large),
      () => {
        wait(2s)
        time_to_reconcile(urgent, "B1", :small)
      },
    )

    expect own > 30s and other <= usual * 2
  })
}
