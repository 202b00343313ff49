// What the scenes share that write a lot's files row by row, and read its result.
import server/scenarios { Reply }
import ./helpers { TestFile, TestTeam, put_files }

pub fn file(part: Str, lines: [Text]) -> TestFile {
  TestFile { part, name: "{part}.csv", text: lines.join("\n") + "\n" }
}

pub fn traveler(step: Str = "etch,,") -> TestFile {
  file("traveler", ["step,scrapped,broken", step])
}

pub fn starts(rows: [Text]) -> TestFile { file("starts", ["wafer,dies"] + rows) }
pub fn tested(rows: [Text]) -> TestFile { file("final_test", ["wafer,good,failed"] + rows) }

pub fn totals(good: Int, failed: Int) -> TestFile {
  file("final_test", ["good,failed", "{good},{failed}"])
}

pub fn upload(team: TestTeam, lot: Str, files: [TestFile]) -> Int {
  put_files(team.lead, team.lot(lot), files).status()
}

pub fn settle(team: TestTeam, lot: Str, files: [TestFile]) -> Reply {
  expect upload(team, lot, files) == 202
  team.settled(lot)
}

pub const fates: List<Text> = ["good", "scrapped", "inked", "failed", "unexplained"]

// The dies started, and then those of each of `fates`.
pub fn counts_at(summary: Reply, path: Str) -> List<Int> {
  expect summary.text_at("status") == "reconciled"
  (["started"] + fates).map(name => summary.int_at("{path}.{name}"))
}

pub fn problem_of(summary: Reply) -> Text {
  expect summary.text_at("status") == "rejected"
  summary.text_at("problem")
}

pub fn download(team: TestTeam, lot: Str) -> List<Text> {
  team.lead.get(team.lot("{lot}/dies.csv")).body.lines()[1..].map(row => copy row)
}

pub const no_place = `{"fate":"scrapped","basis":"traced"}`
