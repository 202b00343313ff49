// Uploads lots in which a prober's export stopped after the header.
import server/scenarios
import ./helpers { TestFile, TestTeam, new_team, put_files, with_server }

with scenarios

const header = "wafer,x,y,bin\n"

fn map_file(name: Str, text: Str) -> TestFile { TestFile { part: "map", name, text } }

// Three of its four dies pass.
fn whole_map(number: Int) -> TestFile {
  rows = ["0,0,1", "1,0,1", "0,1,1", "1,1,7"].map(die => "W{number},{die}\n")
  map_file("w{number}.csv", header + rows.join(""))
}

fn upload(team: TestTeam, lot: Str, maps: [TestFile], good: Int = 2) {
  others = [
    TestFile { part: "traveler", name: "traveler.csv", text: "step,scrapped,broken\netch,,\n" },
    TestFile { part: "final_test", name: "test.csv", text: "good,failed\n{good},1\n" },
  ]

  expect put_files(team.lead, team.lot(lot), maps + others).status() == 202
}

fn problem_of(team: TestTeam, lot: Str) -> Text {
  summary = team.settled(lot)
  expect summary.text_at("status") == "rejected"
  summary.text_at("problem")
}

fn counts_of(team: TestTeam, lot: Str) -> Text {
  summary = team.settled(lot)
  expect summary.text_at("status") == "reconciled"
  summary.json_at("counts")
}

test "a map with no dies rejects its lot, until the whole file replaces it" {
  with_server(() => {
    team = new_team("ann")
    upload(team, "A", [whole_map(1), map_file("w2.csv", header)])
    expect problem_of(team, "A") == "w2.csv: it has no dies"
    expect team.lead.get(team.lot("A/dies.csv")).status() == 409

    upload(team, "A", [whole_map(1), whole_map(2)])
    expect counts_of(team, "A")
      == `{"started":8,"good":2,"scrapped":0,"inked":2,"failed":1,"unexplained":3}`
  })
}

test "blank lines after a map's header aren't dies" {
  with_server(() => {
    team = new_team("ann")
    upload(team, "B", [
      map_file("w2.csv", "\u{feff}BIN,Y,X,Wafer,result\r\n\r\n\r\n"),
      whole_map(1),
    ])
    expect problem_of(team, "B") == "w2.csv: it has no dies"
  })
}

test "a lot with a map that has no dies is rejected, and not flagged" {
  with_server(() => {
    team = new_team("ann")
    upload(team, "C", [whole_map(1), map_file("w2.csv", header)], good: 5)
    expect problem_of(team, "C") == "w2.csv: it has no dies"
  })
}

test "a lot's only map is named if it has no dies" {
  with_server(() => {
    team = new_team("ann")
    upload(team, "D", [map_file("only.csv", "wafer,x,y,bin")])
    expect problem_of(team, "D") == "only.csv: it has no dies"
  })
}

test "one inked die is enough for a map" {
  with_server(() => {
    team = new_team("ann")
    upload(team, "E", [whole_map(1), map_file("w2.csv", header + "W2,0,0,7\n")])
    expect counts_of(team, "E")
      == `{"started":5,"good":2,"scrapped":0,"inked":2,"failed":1,"unexplained":0}`
  })
}
