// Time is simulated here, and waits are counted in changes, so the machine's speed doesn't matter.
import tasks

type BusyTeams = Int where 1 <= it <= 5
type Backlog = Int where 1 <= it <= 13
type ArrivalMs = Int where 1 <= it <= 5_000

// Each busy team sends `backlog` large changes at once, and then another team sends one change.
// Returns how many of the large ones were saved while that one waited.
fn count_waited_for(busy_teams: Int, backlog: Int, arrival: Duration, is_large: Bool) -> Int {
  large = List.filled(31 << 20, u8(0))
  (saved_at, (arrived, began)) = tasks.all(
    () => tasks.map_index(busy_teams * backlog, n => {
      in_turn("busy {n / backlog}", [large], () => {
        _ = tasks.sleep(1s)
        Clock.monotonic()
      })
    }),
    () => {
      _ = tasks.sleep(arrival)
      content = if is_large { large[..] } else { large[..100] }
      (Clock.monotonic(), in_turn("urgent", [content], () => Clock.monotonic()))
    },
  )

  // Large changes are saved one at a time, since the store isn't fair to those that overlap.
  in_order = saved_at.sorted()
  for at in 1..in_order.size { expect in_order[at] - in_order[at - 1] >= 1s }

  saved_at.count(moment => arrived < moment <= began)
}

test "a small change waits for one large change of each of three busy teams, and not for all" {
  expect count_waited_for(busy_teams: 3, backlog: 13, arrival: 500ms, is_large: false) <= 3
}

test "a change waits for at most one of each busy team's, whatever their backlog" (
  busy_teams: BusyTeams,
  backlog: Backlog,
  arrival_ms: ArrivalMs,
  is_large: Bool,
) {
  expect count_waited_for(busy_teams, backlog, Duration.from_ms(arrival_ms), is_large) <= busy_teams
}
