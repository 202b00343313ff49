import tasks
import server/scenarios { count_files_containing, power_loss, start, wait }
import ./helpers { counts_at, new_team, put_files, put_lot, with_server }
import ./test_files { TestFile, plain_lot, plain_map, raw_file, totals, usual_map, usual_traveler }

with scenarios

test "a lot's files are kept as they were sent, through a power failure" {
  with_server(() => {
    team = new_team("ann")
    expect put_lot(team.lead, team.lot("A1")).status() == 202

    power_loss()
    start([])
    expect team.lead.get(team.lot("A1")).text_at("files.1.kind") == "traveler"
    expect team.lead.get(team.lot("A1/files/1")).bytes() == usual_map.content
    expect team.lead.get(team.lot("A1/files/2")).bytes() == usual_traveler.content
    for number in [0, 4] {
      expect team.lead.get(team.lot("A1/files/{number}")).status() == 404
    }
  })
}

test "a form with a part that's missing, repeated or unknown is refused" {
  with_server(() => {
    team = new_team("ann")
    (map, steps, counts) = (usual_map, usual_traveler, totals(3, 2))
    unknown = raw_file("maps", map.content)
    expect team.upload("A1", [steps, counts]).status() == 400
    expect team.upload("A1", [map, counts]).status() == 400
    expect team.upload("A1", [map, steps, counts, counts]).status() == 400
    expect team.upload("A1", [map, unknown, steps, counts]).status() == 400
    expect put_lot(team.lead, team.lot("A%201")).status() == 404
    expect team.lead.get("{team.path}/lots").int_at("lots.size") == 0
  })
}

test "a file input that's left empty is ignored, but a field that isn't a file is refused" {
  with_server(() => {
    team = new_team("ann")
    summary = team.settle("A", plain_lot() + [raw_file("starts", "").named("")])
    expect counts_at(summary, "counts") == [4, 2, 0, 1, 1, 0] and summary.int_at("files.size") == 3

    note = TestFile { ..raw_file("note", "urgent"), name: none }
    refused = team.upload("B", plain_lot() + [note])
    expect refused.status() == 400 and refused.text_at("error") == "bad_form"
    expect team.lead.get(team.lot("B")).status() == 404
  })
}

test "a file's name has at most 255 bytes" {
  with_server(() => {
    team = new_team("ann")
    longest = "é".repeat(127) + "m"
    summary = team.settle("A", plain_lot(plain_map("W1").named(longest)))
    expect counts_at(summary, "counts") == [4, 2, 0, 1, 1, 0]

    refused = team.upload("B", plain_lot(plain_map("W1").named(longest + "m")))
    expect refused.status() == 400 and refused.text_at("error") == "bad_form"
  })
}

test "the same files may be sent again, but others only once the lot is deleted" {
  with_server(() => {
    team = new_team("ann")
    (client, path) = (team.lead, team.lot("A1"))
    first = put_lot(client, path)
    again = put_files(client, path, [totals(3, 2), usual_traveler, usual_map])
    expect again.status() == 200 and again.json_at("files") == first.json_at("files")
    expect put_lot(client, path, good: 4).status() == 409

    expect client.delete(path).status() == 204
    expect client.get(path).status() == 404
    expect put_lot(client, path, good: 4).status() == 202
  })
}

test "a deleted lot's files and results are erased within a day" {
  with_server(() => {
    team = new_team("ann")
    _ = put_lot(team.lead, team.lot("A1"))
    _ = team.settled("A1")
    expect count_files_containing("W3,1,1,9") > 0 and count_files_containing("backgrind") > 0

    expect team.lead.delete(team.lot("A1")).status() == 204
    wait(24h)
    expect count_files_containing("W3,1,1,9") == 0 and count_files_containing("backgrind") == 0
  })
}

test "when two uploads of one lot race, only one is kept" {
  with_server(() => {
    team = new_team("ann")
    replies = simulate(only: [], () => {
      tasks.map_index(2, good => put_lot(team.lead, team.lot("A1"), good))
    })

    winner = replies.find_where(reply => reply.status() == 202) else panic("neither was accepted")
    expect replies[1 - winner].status() == 409
    expect team.lead.get(team.lot("A1/files/3")).body == "good,failed\n{winner},2\n"
  })
}

test "lots are listed by name, a page at a time" {
  with_server(() => {
    team = new_team("ann")
    for name in ["C", "A", "B"] { _ = put_lot(team.lead, team.lot(name)) }
    first = team.lead.get("{team.path}/lots?limit=2")
    expect first.int_at("lots.size") == 2 and first.text_at("lots.0.lot") == "A"
    rest = team.lead.get("{team.path}/lots?from={first.text_at("next")}")
    expect rest.int_at("lots.size") == 1 and rest.text_at("lots.0.lot") == "C"
  })
}

test "a page of the list has 1 to 500 lots" {
  with_server(() => {
    team = new_team("ann")
    expect [0, 1, 500, 501].map(limit => team.lead.get("{team.path}/lots?limit={limit}").status())
      == [400, 200, 200, 400]
  })
}

test "a team that has 20,000 lots can't add another" {
  require_room(19_999)
  expect require_room(20_000) fails error.Error { status: 409, .. }
}

test "a team's fifth upload waits for one of four, and gets 429 after ten minutes" {
  set_time_limit(2m)
  with_server(() => {
    (team, other) = (new_team("ann"), new_team("bo"))
    patient = team.lead.with_timeout(20m)
    (slow, _) = tasks.all(
      () => tasks.map_index(
        4,
        n => put_lot(patient.with_slow_body(12m), team.lot("A{n}")).status(),
      ),
      () => {
        wait(1s)
        began = Clock.monotonic()
        expect put_lot(other.lead, other.lot("B1")).status() == 202
        expect Clock.monotonic() - began < 1s

        refused = put_lot(patient, team.lot("A4"))
        expect refused.status() == 429 and refused.text_at("error") == "too_many"
        expect 10m <= Clock.monotonic() - began < 10m + 5s
        expect team.lead.get(team.lot("A4")).status() == 404

        // This one gets its turn, since the four end within ten minutes.
        expect put_lot(patient, team.lot("A4")).status() == 202
      },
    )

    expect slow == [202, 202, 202, 202]
  })
}

test "an upload may take 15 minutes, and gets 504 after that" {
  set_time_limit(2m)
  with_server(() => {
    team = new_team("ann")
    patient = team.lead.with_timeout(20m)
    statuses = tasks.map([14m + 50s, 15m + 10s], time => {
      put_lot(patient.with_slow_body(time), team.lot("A{time.seconds()}")).status()
    })

    expect statuses == [202, 504]
    expect team.lead.get("{team.path}/lots").int_at("lots.size") == 1
  })
}
