// A deleted lot's files are freed in the background, and until they are, server/attachments keeps
// the team's uploads waiting. That mustn't happen in a turn that other teams are waiting for. So an
// upload waits here instead, and passes up its turn if its team is clearing out by then.
import error
import tasks
import server/attachments
import server/rules
import server/slots
import ./state { database }

// Waits until the team isn't clearing out, or fails with 429 at the deadline.
pub fn wait_until_done(team: Str, deadline: MonotonicTime) {
  // Each look uses some of the request's CPU time, so a long wait looks less often.
  var pause = 10ms
  while Clock.monotonic() < deadline {
    if not is_deleting(team) and not has_files_to_free(team) { return }
    if tasks.cancel_reason() is some(:timed_out) { fail error.new(504, "it ran out of time") }
    if tasks.is_canceled() { fail error.unavailable(code: "busy") }
    _ = tasks.sleep(pause)
    pause = min(pause * 2, 1s)
  }

  fail error.new(429, "The team's deleted lots are still being cleared out.", code: "too_many")
}

// Calls `store`, and holds back the team's deletions meanwhile. If the team is clearing out, this
// returns none at once, with nothing stored.
pub fn if_done<T: Owned>(team: Str, store: fn() -> T fails error.Error) -> T? {
  join("stores of {team}", () => {
    if is_deleting(team) { return none }

    // Files to free are found at once, but finding none can take a sync. So `store` starts beside
    // the search, and is canceled if there are any.
    var found_files = false
    tasks.cancel_when_with(
      edit found_files,
      () => some(store()),
      found => {
        found = has_files_to_free(team)
        if not found { _ = tasks.sleep(forever) }
      },
    ) catch problem {
      if found_files and problem.had_no_effect() { none } else { fail problem }
    }
  })
}

// Calls `delete` once the team's uploads that are being stored have ended. No others begin
// meanwhile.
pub fn between_uploads<T: Owned>(team: Str, delete: fn() -> T fails error.Error) -> T {
  join("deletions of {team}", () => {
    if not empties("stores of {team}", forever) { fail error.unavailable(code: "busy") }
    delete()
  })
}

fn is_deleting(team: Str) -> Bool { not empties("deletions of {team}", 0s) }

// The library can't be asked, so this tries an upload of no files that has no time to wait. Only
// the failure's words say what stopped it. Any other trouble is left for the real upload to report.
fn has_files_to_free(team: Str) -> Bool {
  tasks.limit_waits(0s, () => {
    attachments.create_many(
      rules.no_caller(),
      team,
      database.upload_folder(),
      [],
      database,
      (_, _, _) => {},
    )
  }) catch problem {
    return "{problem.reason}" == "this owner's old files are still being freed"
  }

  false
}

// A group's calls run side by side, since each takes just one of its places.
const places = 1 << 20

fn join<T: Owned>(group: Str, work: fn() -> T fails error.Error) -> T {
  slots.run_when_free_by_size(group, 1, places, forever, work)
    else fail error.unavailable(code: "busy")
}

// Whether all of the group's calls end within the time.
fn empties(group: Str, time: Duration) -> Bool {
  slots.run_when_free_by_size(group, places, places, time, () => true) else false
}
