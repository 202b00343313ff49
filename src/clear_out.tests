// One team clears out old lots while it and another team upload. The disk is slow, so that freeing
// the deleted files takes a while.
import tasks
import server/scenarios { kill, set_disk_fault, start, wait }
import ./helpers { TestTeam, new_team, put_files, put_lot, with_server }
import ./test_files { TestFile, raw_file, totals, usual_counts, usual_map, usual_traveler }

with scenarios

fn lot_with_maps(count: Size) -> List<TestFile> {
  [usual_traveler, totals(0, 0)] + List.filled(count, usual_map)
}

// Each has 200 maps, so that a few lots leave many files to free.
fn add_old_lots(team: TestTeam, count: Int) {
  for n in 0..count { _ = team.settle("old{n}", lot_with_maps(200)) }
}

fn delete_old_lots(team: TestTeam, count: Int) {
  tasks.each_index(count, n => {
    expect team.lead.delete(team.lot("old{n}")).status() == 204
    expect team.lead.get(team.lot("old{n}")).status() == 404
  })
}

// A large lot is one that's saved alone.
type LotSize = small | large

// The body takes a second to send.
fn send_slowly(team: TestTeam, name: Str, size: LotSize) -> Int {
  note = if size is :large { "x".repeat(16 << 20) } else { "" }
  files = [usual_map, usual_traveler, raw_file("final_test", "good,failed,note\n3,2,{note}\n")]
  put_files(team.lead.with_timeout(20m).with_slow_body(1s), team.lot(name), files).status()
}

fn time_to_reconcile(team: TestTeam, name: Str, size: LotSize) -> Duration {
  began = Clock.monotonic()
  expect send_slowly(team, name, size) == 202
  expect team.settled(name).json_at("counts") == usual_counts
  Clock.monotonic() - began
}

test "a large upload after a clear-out gets 202, and another team's lot doesn't wait for it" {
  set_time_limit(3m)
  with_server(() => {
    (busy, urgent) = (new_team("ann"), new_team("bo"))
    add_old_lots(busy, 16)
    set_disk_fault(:slow(500ms))
    usual = time_to_reconcile(urgent, "B0", :small)

    delete_old_lots(busy, 16)
    (own, other) = tasks.all(
      () => time_to_reconcile(busy, "A1", :large),
      () => {
        wait(2s)
        time_to_reconcile(urgent, "B1", :small)
      },
    )

    expect own > 30s and other <= usual * 2
  })
}

// When the team deletes, in the life of its own upload.
table Timing      | delay: Duration {
  before          | 0s
  before_restart  | 0s
  during_its_body | 500ms
  during_its_wait | 1500ms
  during_its_turn | 1500ms
}

test "whenever a team deletes, another team's lot takes about as long as usual" {
  set_time_limit(3m)
  timing = each(Timing.all)
  (own_size, other_size) = each((LotSize.large, LotSize.small), (LotSize.small, LotSize.large))
  with_server(() => {
    (busy, urgent, third) = (new_team("ann"), new_team("bo"), new_team("cy"))
    add_old_lots(busy, 10)
    set_disk_fault(:slow(500ms))
    usual = time_to_reconcile(urgent, "B0", other_size)

    if timing is :before_restart {
      delete_old_lots(busy, 10)
      kill()
      start([])
    }

    (_, _, _, other) = tasks.all(
      () => time_to_reconcile(busy, "A1", own_size),
      () => if timing is not :before_restart {
        wait(timing.delay)
        delete_old_lots(busy, 10)
      },
      () => if timing is :during_its_wait { _ = time_to_reconcile(third, "C1", :large) },
      () => {
        wait(8s)
        time_to_reconcile(urgent, "B1", other_size)
      },
    )

    expect other <= usual * 2
  })
}

test "a team's upload gets 429 once it has waited ten minutes in all, and can be sent again" {
  set_time_limit(3m)
  with_server(() => {
    busy = new_team("ann")
    add_old_lots(busy, 22)
    set_disk_fault(:slow(8s))
    delete_old_lots(busy, 22)

    // Two of these spend their ten minutes waiting for the other four.
    began = Clock.monotonic()
    tasks.each_index(6, n => {
      expect send_slowly(busy, "A{n}", :small) == 429
      expect 10m <= Clock.monotonic() - began < 10m + 15s
    })

    // The library gives up on a sync after 10 s, so that disk was too slow to store a lot on.
    set_disk_fault(:slow(500ms))
    expect busy.lead.get("{busy.path}/lots").int_at("lots.size") == 0
    expect send_slowly(busy, "A0", :small) == 202
  })
}

test "a team's uploads and deletions that race are all carried out" {
  with_server(() => {
    team = new_team("ann")
    for n in 0..3 { _ = put_lot(team.lead, team.lot("old{n}")) }
    (statuses, _) = simulate(only: [], () => {
      tasks.all(
        () => tasks.map_index(3, n => put_lot(team.lead, team.lot("A{n}")).status()),
        () => delete_old_lots(team, 3),
      )
    })

    expect statuses == [202, 202, 202]
    for n in 0..3 {
      expect team.settled("A{n}").json_at("counts") == usual_counts
    }
  })
}

test "the time that a body takes isn't waiting, but counts toward the upload's 15 minutes" {
  set_time_limit(3m)
  with_server(() => {
    team = new_team("ann")
    add_old_lots(team, 8)
    patient = team.lead.with_timeout(20m)
    (reply, _) = tasks.all(
      () => put_lot(patient.with_slow_body(14m), team.lot("A1")),
      () => {
        wait(13m + 50s)
        set_disk_fault(:slow(4s))
        delete_old_lots(team, 8)
      },
    )

    expect reply.status() == 504 and team.lead.get(team.lot("A1")).status() == 404
  })
}

test "a deletion waits for an upload of its team's that's being saved, and for no other" {
  with_server(() => {
    (team, other) = (new_team("ann"), new_team("bo"))
    for each_team in [team, other] { _ = put_lot(each_team.lead, each_team.lot("old0")) }
    set_disk_fault(:slow(500ms))

    _ = tasks.all(
      () => team.upload("saving", lot_with_maps(20)),
      () => put_lot(team.lead.with_timeout(2m).with_slow_body(1m), team.lot("sending")),
      () => {
        wait(1s)
        delete_old_lots(team, 1)
        expect team.lead.get(team.lot("saving")).status() == 200
        expect team.lead.get(team.lot("sending")).status() == 404
      },
      () => {
        wait(1s)
        delete_old_lots(other, 1)
        expect team.lead.get(team.lot("saving")).status() == 404
      },
    )
  })
}
