// Teams take turns to save files and dies, so that one team's large lots can't keep the store from
// another team.
import error
import server/slots

// A change that's larger than this is saved alone.
const max_bytes_at_once = 16 << 20

// Waits for the team's turn, and then calls `save`, whose change stores `contents`. The store has
// no fair line of its own, and any change can be kept waiting for as long as large ones overlap.
pub fn in_turn<T>(team: Str, contents: [[u8]], save: fn() -> T fails error.Error) -> T {
  size = contents.sum(content => content.size)

  // Each team has its own line first, so that its burst takes just one place in the shared one.
  in_line("changes of {team}", size, () => in_line("changes", size, save))
}

fn in_line<T>(line: Str, size: Size, save: fn() -> T fails error.Error) -> T {
  slots.run_when_free_by_size(line, size, max_bytes_at_once, forever, save)
    else fail error.unavailable(code: "busy")
}
