// A team is clearing out from when it deletes a lot until the lot's files have been freed, in the
// background. Meanwhile server/attachments keeps the team's uploads waiting, which mustn't happen
// in a turn that other teams are waiting for. So an upload passes up its turn, and waits here.
import error
import tasks
import server/attachments
import server/rules
import server/slots
import ./state { database }

// Waits until the team isn't clearing out, or fails with 429 at the deadline.
pub fn wait_for_clear_out(team: Str, deadline: MonotonicTime) {
  // Each look uses some of the request's CPU time, so a long wait looks less often.
  var pause = 10ms
  while Clock.monotonic() < deadline {
    if not is_deleting(team) and not has_files_to_free(team) { return }
    if tasks.cancel_reason() is some(:timed_out) { fail error.new(504, "it ran out of time") }
    if tasks.is_canceled() { fail error.unavailable(code: "busy") }
    _ = tasks.sleep(pause)
    pause = min(pause * 2, 1s)
  }

  fail error.new(429, "The team's deleted lots are still being cleared out.", code: "too_many")
}

// Calls `store`, and holds back the team's deletions meanwhile. If the team is clearing out, this
// returns none at once, with nothing stored.
pub fn store_unless_clearing_out<T: Owned>(team: Str, store: fn() -> T fails error.Error) -> T? {
  run_activity(:storing, team, () => {
    if is_deleting(team) { return none }

    // Files to free are found at once, but finding none can take a sync. So `store` starts beside
    // the search, and is canceled if there are any.
    var found_files = false
    tasks.cancel_when_with(
      edit found_files,
      () => some(store()),
      found => {
        found = has_files_to_free(team)
        if not found { _ = tasks.sleep(forever) }
      },
    ) catch problem {
      if found_files and problem.had_no_effect() { none } else { fail problem }
    }
  })
}

// Calls `delete` once the team's uploads that are being stored have ended. No others begin
// meanwhile.
pub fn delete_between_uploads<T: Owned>(team: Str, delete: fn() -> T fails error.Error) -> T {
  run_activity(:deleting, team, () => {
    if not activity_ends(:storing, team, timeout: forever) { fail error.unavailable(code: "busy") }
    delete()
  })
}

fn is_deleting(team: Str) -> Bool { not activity_ends(:deleting, team, timeout: 0s) }

// The library can't be asked, so this tries an upload of no files that has no time to wait. Only
// the failure's words say what stopped it. Any other trouble is left for the real upload to report.
fn has_files_to_free(team: Str) -> Bool {
  tasks.limit_waits(0s, () => {
    attachments.create_many(
      rules.no_caller(),
      team,
      database.upload_folder(),
      [],
      database,
      (_, _, _) => {},
    )
  }) catch problem {
    return "{problem.reason}" == "this owner's old files are still being freed"
  }

  false
}

// A team may do any amount of one of these at a time, but not both.
type Activity = storing | deleting

fn Activity.slot_key(self, team: Str) -> Text { "{@name} by {team}" }

// Each call takes just one of its activity's slots, so they run side by side.
const slots_per_activity = 1 << 20

// Counts the team as busy with the activity for as long as `work` runs.
fn run_activity<T: Owned>(activity: Activity, team: Str, work: fn() -> T fails error.Error) -> T {
  slots.run_when_free_by_size(activity.slot_key(team), 1, slots_per_activity, forever, work)
    else fail error.unavailable(code: "busy")
}

// Waits for all of the activity's slots, which are free only once each of the team's calls is over.
fn activity_ends(activity: Activity, team: Str, timeout: Duration) -> Bool {
  all = slots_per_activity
  slots.run_when_free_by_size(activity.slot_key(team), all, all, timeout, () => true) else false
}
