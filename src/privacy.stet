// Proves that looking up a lot tells an outsider nothing about a team's lots. Nothing calls this.
import error
import server/api_keys
import server/http { SignedIn }
import server/members { Members }
import server/private_rows { Private }
import ./access { Action }
import ./lot { Lot }
import ./state { State }
import ./summaries { Detail }

// A wafer's page, the download, a file and a deletion each begin with `access.lot`.
pub type Lookup = summary | lot(Action)

type Outcome = shown(Detail) | found(Lot) | refused(error.Error)

pub data Asked { lookup: Lookup, team: Text, name: Text }

fn outcome_of(state: State, accounts: Members, caller: SignedIn<Text>, asked: Asked) -> Outcome {
  match asked.lookup {
    :summary => Outcome.shown(summaries.look_up(state, accounts, caller, asked.team, asked.name))
    :lot(action) => Outcome.found(access.lot(state, caller, asked.team, asked.name, action))
  } catch refusal {
    Outcome.refused(refusal)
  }
}

// Adding, changing or deleting any of a team's lots makes no difference to any lookup, or to its
// refusal, unless the caller is in that team or has one of its keys.
pub fn hidden_lot_changes_no_lookup(
  edit state: State,
  accounts: Members,
  caller: SignedIn<Text>,
  asked: Asked,
  team: Str,
  name: Str,
  other: Private<Lot>?,
) -> ProofOnly<Bool> fails nothing {
  claim result

  if state.seats.has((team, caller.id)) or api_keys.team_of(accounts, caller) == team {
    return proof_only(true)
  }

  before = outcome_of(state, accounts, caller, asked)
  if other is some(row) {
    state.lots.put((team, name), row)
  } else {
    state.lots.remove((team, name))
  }

  proof_only(identical(before, outcome_of(state, accounts, caller, asked)))
}
