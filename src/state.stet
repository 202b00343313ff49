// The stored data, and the rules that it follows. Rows are kept in memory, and each change is
// synced to a log on disk before its response is sent.
import server/private_rows { Private }
import server/saved_state { Tx }
import server/store

pub type TeamName = Text where 1 <= it.char_count() <= 80
pub data Team { name: TeamName }

pub type State { pub teams: store.Table<Text, Private<Team>> = store.Table() }
pub State is store.Tables

pub const database = saved_state.Database<State>.new()

pub State is saved_state.Stored {
  keeps_members = true

  // This runs after every change, whichever route or job made it. If a rule is broken, nothing is
  // saved.
  fn rules(before: State, after: State, edit tx: Tx) {
    State { teams } = after  // A new table won't compile until it's listed here.

    // A row's owner decides who can read it.
    teams_own_themselves =
      teams.all_changes(before.teams, (id, _, row) => row is some(team) and team.owner == id)
    tx.guard_rule("a team's row belongs to that team, and is kept", teams_own_themselves)
  }
}
