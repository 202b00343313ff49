// These tests break each rule in `State.rules` on purpose. The routes never do, so nothing else
// would notice if a rule were weakened or removed.
import server/attachments
import ./bulk { Chunk }
import ./lot { FileKind, LotFile, LotFiles, Report, Status }
import ./lot_files { Rejection }
import ./reconcile { Counts }

// Returns whether the rules let `user_id` make this edit to `before`.
fn is_allowed(before: State, user_id: Str, make_edit: fn(edit State)) -> Bool {
  var after = copy before, tx = saved_state.fake_tx(user_id, Moment.epoch())
  make_edit(edit after)
  saved_state.run_rules(before, after, edit tx)
  tx.broken_rule is none
}

test "a team's row belongs to that team" {
  row = Private("red", Team { name: "Red" })
  expect is_allowed(State {}, "ann", state => state.teams.insert("red", row))
  expect not is_allowed(State {}, "ann", state => state.teams.insert("blue", row))
}

// Ann leads the red team, and Bo is an engineer in it.
fn red_team() -> State {
  var state = State {}
  state.teams.insert("red", Private("red", Team { name: "Red" }))
  state.seats.insert(("red", "ann"), :lead)
  state.seats.insert(("red", "bo"), :engineer)
  state
}

test "only a lead decides who is in a team" {
  expect is_allowed(red_team(), "ann", state => state.seats.put(("red", "cy"), :engineer))
  expect is_allowed(red_team(), "bo", state => state.seats.remove(("red", "bo")))
  expect not is_allowed(red_team(), "bo", state => state.seats.put(("red", "bo"), :lead))
  expect not is_allowed(red_team(), "cy", state => state.seats.put(("red", "cy"), :engineer))
}

test "a team always has a lead" {
  expect not is_allowed(red_team(), "ann", state => state.seats.remove(("red", "ann")))
  expect not is_allowed(red_team(), "ann", state => state.seats.put(("red", "ann"), :engineer))
}

fn new_lot(contents: Str = "", status: Status = :queued) -> Lot {
  all = FileKind.all.map(kind => LotFile {
    kind,
    name: "a.csv",
    file: attachments.fake_file(contents),
  })

  Lot {
    upload_id: contents,
    uploaded_at: Moment.epoch(),
    uploaded_by: "ann",
    files: LotFiles { all },
    status,
  }
}

test "a lot belongs to the team that it's filed under" {
  row = Private("red", new_lot())
  expect is_allowed(red_team(), "ann", state => state.lots.put(("red", "A1"), row))
  expect not is_allowed(red_team(), "ann", state => state.lots.put(("blue", "A1"), row))
}

fn may_become(was: Lot?, new: Lot) -> Bool {
  var before = red_team()
  if was is some(row) { before.lots.put(("red", "A1"), Private("red", row)) }
  is_allowed(before, "", state => state.lots.put(("red", "A1"), Private("red", new)))
}

test "a result is for the lot's own files, and a reconciled lot never changes" {
  reconciled = Status.reconciled(Report { counts: Counts {}, wafers: [] })
  rejected = Status.rejected(Rejection { reason: "bad" })
  expect may_become(new_lot("a"), new_lot("a", reconciled))
  expect may_become(new_lot("a", rejected), new_lot("b"))
  expect not may_become(none, new_lot("a", reconciled))
  expect not may_become(new_lot("a"), new_lot("b", reconciled))
  expect not may_become(new_lot("a"), Lot { ..new_lot("a"), upload_id: "b" })
  expect not may_become(new_lot("a", rejected), new_lot("a", reconciled))
  expect not may_become(new_lot("a", reconciled), new_lot("a", rejected))
  expect not may_become(new_lot("a", reconciled), new_lot("b"))
}

fn put_chunk(edit state: State, team: Str, upload_id: Str, content: Str) {
  state.chunks.put((upload_id, "wafer", 0, 0), Private(team, Chunk { content: copy content.bytes }))
}

test "a lot's dies change only as it's added, settled or deleted" {
  reconciled = Status.reconciled(Report { counts: Counts {}, wafers: [] })
  var before = red_team()
  before.lots.put(("red", "A1"), Private("red", new_lot("a", reconciled)))
  put_chunk(edit before, "red", "a", "dies")

  expect not is_allowed(before, "ann", state => put_chunk(edit state, "red", "a", "other dies"))
  expect not is_allowed(before, "ann", state => bulk.remove_all(edit state.chunks, "a"))
  expect is_allowed(before, "ann", state => {
    bulk.remove_all(edit state.chunks, "a")
    state.lots.remove(("red", "A1"))
  })

  // A new lot brings its own chunks, and can't touch another lot's or give its own to another team.
  (team, upload_id) = each(("red", "b"), ("red", "a"), ("blue", "b"))
  expect (team == "red" and upload_id == "b") == is_allowed(before, "ann", state => {
    state.lots.put(("red", "A2"), Private("red", new_lot("b")))
    put_chunk(edit state, team, upload_id, "a file")
  })
}
