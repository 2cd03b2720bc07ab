// How what a judge types or drags becomes a saved first estimate, and when it has its tick.
import ../../src/estimates { Entry }
import ../../src/rows { Count }

// What a judge is doing to an estimate, which its field shows in place of what's saved.
pub data Editing { typed: Text? = none, dragged: Count? = none }

// What the field shows, where `latest` is the number that's saved or on its way.
pub fn Editing.text(self, latest: Count?) -> Text {
  if @dragged is some(count) { return "{count}" }
  @typed else (latest.map(count => "{count}") else "")
}

pub fn read_count(typed: Str) -> Count? { Count.of(try typed.trim().to_int()) }

// The field shows the number that the server has, and no save that could change it is on its way.
// A tick is always worked out from those facts, so no handler has to set or clear one.
pub fn has_tick(entry: Entry, editing: Editing) -> Bool {
  saved = entry.first?.count
  saved is not none
    and read_count(editing.text(saved)) == saved
    and Server.estimates.set.pending_for(entry.question_id) is none
}

// Long enough to finish a number, so that the 9 of 90 is seldom saved by itself.
const typing_pause = 2s

// Saves one estimate. A typed number goes by `save_until_done`, which outlasts an outage. One
// that's dragged or cleared goes by `save_or_give_up`, which doesn't. `on.type` is given the typing
// that the field should show, or none once it should follow what's saved.
pub helper estimate_saver(paper_id: Text, entry: Entry, on.type: Text?) {
  live saving = Server.estimates.set.pending_for(entry.question_id)
  pub live latest = if @saving is some(call) { call.count } else { entry.first?.count }
  pub var problem: Text? = none

  pub fn take_key(typed: Str) {
    set_typed(Text(typed))
    if read_count(typed) is some(count) { save_until_done(typed, count, typing_pause) }
  }

  pub fn leave_field(typed: Str) {
    if typed.is_blank() { return save_or_give_up(none) }
    if read_count(typed) is some(count) {
      set_typed("{count}")
      save_until_done("{count}", count, 0s)
    } else {
      set_typed(none)
      @problem = "“{typed}” wasn't saved. Enter a whole number from 0 to 100."
    }
  }

  // This drops any number that was still waiting to be sent.
  fn set_typed(typed: Text?) {
    save_until_done.stop()
    on.type(typed)
    @problem = none
  }

  // If the server is out of reach for 30 seconds, the field goes back to what's saved, and the page
  // puts up a notice.
  pub fn save_or_give_up(count: Count?) {
    set_typed(none)
    Server.estimates.set(entry.question_id, paper_id, count)
  }

  // The typing stays in the field however long the server is out of reach, and is then sent again.
  action save_until_done(typed: Text, count: Count, pause: Duration) {
    restart if running

    await sleep(pause)
    before = entry.first?.count
    while not await send(paper_id, entry.question_id, count) {
      @problem = "This isn't saved yet, because the server can't be reached."

      // They may have given up on this device, and saved a later number from another.
      if await saved_once_online(paper_id, entry.question_id) != before {
        on.type(none)
        @problem = "“{count}” wasn't saved, because this estimate has changed since."
        return
      }
    }

    // Rewriting a number such as 07 would move their cursor, so that waits until they leave.
    if typed == "{count}" { on.type(none) }
    @problem = none
  }
}

// Returns false if the server couldn't be reached, in which case nothing was saved.
fn send(paper_id: Str, question_id: Str, count: Count) -> Bool {
  await Server.estimates.set(question_id, paper_id, count) catch failure {
    if failure.kind is :unreachable { return false }
    fail failure
  }

  true
}

// Waits until the server answers, and returns the estimate that it has.
fn saved_once_online(paper_id: Str, question_id: Str) -> Count? {
  loop {
    await sleep(2s)
    entries = await Server.estimates.mine(paper_id) catch failure {
      if failure.kind is :unreachable { continue }
      fail failure
    }

    return entries.first_where(it => it.question_id == question_id)?.first?.count
  }
}
