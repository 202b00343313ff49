// The stored data, and the rules that it follows. Rows are kept in memory, and each change is
// synced to a log on disk before its response is sent.
import server/private_rows { Private }
import server/saved_state { Tx }
import server/store
import ./bulk
import ./lot { Lot }

pub type TeamName = Text where 1 <= it.char_count() <= 80
pub data Team { name: TeamName }

pub type Role = lead | engineer
pub data SeatIndexes { member: store.Index<Text>, led_team: store.Index<Text> }

pub SeatIndexes is store.Indexes<(Text, Text), Role> {
  fn add_keys(edit self, key: (Text, Text), role: Role) {
    (team, member) = key
    @member.add(member)
    if role is :lead { @led_team.add(team) }
  }
}

// A `Private` row belongs to a team, and can only be read through access.stet.
pub type State {
  pub teams: store.Table<Text, Private<Team>> = store.Table(),
  // by team and member
  pub seats: store.Table<(Text, Text), Role, store.InMemory, SeatIndexes> = store.Table(),
  pub lots: store.Table<(Text, Text), Private<Lot>> = store.Table(),  // by team and name
  pub chunks: bulk.Chunks = store.Table(),
}

pub State is store.Tables

pub fn State.has_lead(self, team: Str) -> Bool { @seats.count_by(it => it.led_team, team) > 0 }

pub const database = saved_state.Database<State>.new()

pub State is saved_state.Stored {
  keeps_members = true
  keeps_files = true
  keeps_jobs = true

  // This runs after every change, whichever route or job made it. If a rule is broken, nothing is
  // saved.
  fn rules(before: State, after: State, edit tx: Tx) {
    // A new table won't compile until it's listed here.
    State { teams, seats, lots, chunks } = after

    // A row's owner decides who can read it.
    teams_own_themselves =
      teams.all_changes(before.teams, (id, _, row) => row is some(team) and team.owner == id)
    kept_teams_own_themselves =
      tx.keeps_rule("a team's row belongs to that team, and is kept", teams_own_themselves)
    proved require kept_teams_own_themselves

    seated_by_lead = seats.all_changes(before.seats, ((team, member), _, role) => {
      is_founding = member == tx.user_id and not before.teams.has(team)
      is_leaving = member == tx.user_id and role is none
      is_founding or is_leaving or before.seats.get((team, tx.user_id)) is some(:lead)
    })

    kept_seated_by_lead = tx.keeps_rule("only a lead decides who is in a team", seated_by_lead)
    proved require kept_seated_by_lead

    keeps_lead = seats.all_changes(before.seats, ((team, _), _, _) => after.has_lead(team))
    kept_keeps_lead = tx.keeps_rule("a team always has a lead", keeps_lead)
    proved require kept_keeps_lead

    lots_stay_in_team =
      lots.all_changes(before.lots, ((team, _), _, row) => (row?.owner else team) == team)
    kept_lots_stay_in_team =
      tx.keeps_rule("a lot belongs to the team that it's filed under", lots_stay_in_team)
    proved require kept_lots_stay_in_team

    results_stand = lots.all_changes(before.lots, ((team, _), old_row, new_row) => {
      reader = private_rows.read_as(team)
      match (old_row?.read(reader), new_row?.read(reader)) {
        (_, none) => true
        (none, some(new)) => new.status is :queued
        (some(was), some(new)) => match was.status {
          :queued => new.files == was.files and new.upload_id == was.upload_id
          :reconciled(_) => new == was
          :flagged(_) | :rejected(_) => new.status is :queued
        }
      }
    })

    kept_results_stand = tx.keeps_rule(
      "a result is for the lot's own files, and a reconciled lot never changes",
      results_stand,
    )
    proved require kept_results_stand

    dies_stand = chunks.all_changes(before.chunks, ((upload_id, _, _, _), old_row, new_row) => {
      owner = new_row?.owner else old_row?.owner else ""
      is_added_settled_or_deleted(before, after, owner, upload_id)
    })

    tx.guard_rule("a lot's dies change only as it's added, settled or deleted", dies_stand)
  }
}

// Whether the change edits the row of the team's lot that has this upload.
fn is_added_settled_or_deleted(before: State, after: State, team: Str, upload_id: Str) -> Bool {
  reader = private_rows.read_as(team)
  not after.lots.all_changes(before.lots, (_, old_row, new_row) => {
    (new_row else old_row)?.read(reader)?.upload_id != upload_id
  })
}
