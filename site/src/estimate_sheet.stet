// Where a judge gives their first estimates. Each is saved once they pause, or move on.
import browser
import editing { Draft }
import icons { Icon }
import ../../src/estimates { Entry }
import ../../src/papers { Summary }
import ../../src/rows { Count, Reason }
import ./parts { Banner, Profile, QuestionHeading }

// Long enough to finish a number, so that the 9 of 90 is seldom saved by itself.
const typing_pause = 2s

// What a judge is doing to an estimate, which its field shows in place of what's saved.
data Editing { typed: Text? = none, dragged: Count? = none }

fn Editing.text(self, latest: Count?) -> Text {
  if @dragged is some(count) { return "{count}" }
  @typed else (latest.map(count => "{count}") else "")
}

fn Editing.shows(self, saved: Count?) -> Bool {
  saved is not none and read_count(@text(saved)) == saved
}

fn read_count(typed: Str) -> Count? { Count.of(try typed.trim().to_int()) }

pub view EstimateSheet(paper: Summary, entries: List<Entry>) {
  var edits = entries.map(_ => Editing {})
  live ticks = List.filled_by(entries.size, i => {
    @edits[i].shows(entries[i].first?.count)
      and Server.estimates.set.pending_for(entries[i].question_id) is none
  })

  live given = @ticks.count(is_saved => is_saved)

  <Banner
    title="Picture a hundred barely qualified candidates"
    detail="How many would answer each question correctly? Until the chair closes the round, only you see your estimates, and you can change them."
  />
  <Profile text={paper.details.profile}/>
  <ol class="cards">
    for i, entry in entries {
      <li class="card">
        // allow(old-index): A paper's questions are fixed once round one has opened.
        <EstimateRow paper={paper} entry={entry} edits={edit @edits[i]} is_saved={@ticks[i]}/>
      </li>
    }
  </ol>
  <div class="bottom-bar" id="progress" tabindex="-1">
    <progress aria-hidden="true" max={entries.size} value={@given}></progress>
    <b role="status">"{@given} of {entries.size} saved"</b>
    if @ticks.find(false) is some(gap) {
      <button class="small end" on.click={Window.focus("estimate-{gap + 1}")}>
        "Go to question {gap + 1}"
      </button>
    } else {
      <span class="success end">"You've finished this round."</span>
    }
  </div>
}

view EstimateRow(paper: Summary, entry: Entry, edit edits: Editing, is_saved: Bool) {
  var problem: Text? = none
  live saving = Server.estimates.set.pending_for(entry.question_id)
  live latest = if @saving is some(call) { call.count } else { entry.first?.count }
  live text = @edits.text(@latest)
  live slider = if read_count(@text) is some(count) { some(count) } else { @latest }

  fn set_typed(typed: Text?) {
    save_typed.stop()
    (@edits.typed, @problem) = (typed, none)
  }

  fn save(count: Count?) {
    set_typed(none)
    Server.estimates.set(entry.question_id, paper.id, count)
  }

  // A drag that ends where it began sends no change, so the pointer's events end it too.
  fn end_drag() {
    count = @edits.dragged else return
    @edits.dragged = none
    save(count)
  }

  fn take_key(typed: Str) {
    set_typed(Text(typed))
    if read_count(typed) is some(count) { save_typed(count, typing_pause) }
  }

  // A mouse may have begun a drag by now, which goes on.
  fn leave_field() {
    typed = @edits.typed else return

    // Turning to another window blurs the field too, but leaves the cursor in it.
    if document.active_element?.id == "estimate-{entry.number}" { return }
    if typed.is_blank() { return save(none) }
    if read_count(typed) is some(count) {
      set_typed("{count}")
      save_typed(count, 0s)
    } else {
      set_typed(none)
      @problem = "“{typed}” wasn't saved. Enter a whole number from 0 to 100."
    }
  }

  action save_typed(count: Count, pause: Duration) {
    restart if running

    await sleep(pause)
    before = entry.first?.count
    while not await send(paper.id, entry.question_id, count) {
      @problem = "This isn't saved yet, because the server can't be reached."

      // They may have given up on this device, and saved a later number from another.
      if await saved_once_online(paper.id, entry.question_id) != before {
        @edits.typed = none
        @problem = "“{count}” wasn't saved, because this estimate has changed since."
        return
      }
    }

    // Rewriting a number such as 07 would move their cursor, so that waits until they leave.
    if @edits.typed == "{count}" { @edits.typed = none }
    @problem = none
  }

  <QuestionHeading number={entry.number} wording={entry.wording}/>
  <div class="estimate">
    // The keyboard has the field, so Tab skips the slider.
    <input
      type="range"
      min="0"
      max="100"
      tabindex="-1"
      aria-label="Slider for question {entry.number}"
      class.unset={@slider is none}
      value={@slider else 0}
      on.input={@edits.dragged = value}
      on.change={end_drag()}
      on.pointerup={end_drag()}
      on.pointercancel={@edits.dragged = none}
    />
    <input
      id="estimate-{entry.number}"
      inputmode="numeric"
      autocomplete="off"
      aria-label="Estimate for question {entry.number}"
      value={@text}
      on.input={take_key(value)}
      on.blur={leave_field()}
      on.keydown.enter={Window.focus(
        if entry.number < paper.question_count { "estimate-{entry.number + 1}" } else { "progress" }
      )}
    />
    <span class="muted">"of 100"</span>
    <span class="saved success">
      if is_saved {
        <Icon name={icons.check} aria-label="Saved"/>
      }
    </span>
    if @problem is some(message) { <small class="danger" role="alert">{message}</small> }
  </div>
  <ReasonLine paper_id={paper.id} entry={entry}/>
}

// Returns false if the server couldn't be reached, in which case nothing was saved.
fn send(paper_id: Str, question_id: Str, count: Count) -> Bool {
  await Server.estimates.set(question_id, paper_id, count) catch failure {
    if failure.kind is :unreachable { return false }
    fail failure
  }

  true
}

fn saved_once_online(paper_id: Str, question_id: Str) -> Count? {
  loop {
    await sleep(2s)
    entries = await Server.estimates.mine(paper_id) catch failure {
      if failure.kind is :unreachable { continue }
      fail failure
    }

    return entries.first_where(it => it.question_id == question_id)?.first?.count
  }
}

view ReasonLine(paper_id: Text, entry: Entry) {
  live reason = entry.first?.reason else ""
  var is_editing = false

  <div class="reason">
    if @is_editing {
      <ReasonForm
        paper_id={paper_id}
        question_id={entry.question_id}
        reason={@reason}
        on.close={@is_editing = false}
      />
    } else {
      label = if @reason.is_blank() { "Add a reason" } else { "Edit your reason" }
      if not @reason.is_blank() { <q class="as-typed muted">{@reason}</q> }
      <button
        class="link"
        aria-label="{label} for question {entry.number}"
        disabled={entry.first is none}
        on.click={@is_editing = true}
      >
        {label}
      </button>
    }
  </div>
}

view ReasonForm(paper_id: Text, question_id: Text, reason: Reason, on.close) {
  var draft = Draft.of(reason)

  <form
    edits={edit @draft}
    key={question_id}
    on.submit={
      await Server.estimates.explain(question_id, paper_id, form)
      on.close()
    }
  >
    <div>
      <label>
        "Your reason"
        <textarea value={edit @draft} autofocus></textarea>
      </label>
    </div>
    <div class="row">
      <button class="small">"Save reason"</button>
      <button type="button" class="ghost small" on.click={on.close()}>"Cancel"</button>
      <small class="muted">
        "The panel reads this in round two. Only the chair sees your name."
      </small>
    </div>
  </form>
}
