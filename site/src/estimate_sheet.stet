// Where a judge gives their first estimates. Each is saved as soon as it's entered.
import editing { Draft }
import icons { Icon }
import ../../src/estimates { Entry }
import ../../src/papers { Summary }
import ../../src/rows { Count, Reason }
import ./parts { Banner, Profile, QuestionHeading }

pub view EstimateSheet(paper: Summary, entries: List<Entry>) {
  live given = entries.count(entry => entry.first is not none)

  <Banner
    title="Picture a hundred barely qualified candidates"
    detail="How many would answer each question correctly? Until the chair closes the round, only you see your estimates, and you can change them."
  />
  <Profile text={paper.details.profile}/>
  <ol class="cards">
    for entry in entries {
      <li class="card"><EstimateRow paper={paper} entry={entry}/></li>
    }
  </ol>
  <div class="bottom-bar" id="progress" tabindex="-1">
    <progress aria-hidden="true" max={entries.size} value={@given}></progress>
    <b role="status">"{@given} of {entries.size} saved"</b>
    if entries.find_where(entry => entry.first is none) is some(gap) {
      <button class="small end" on.click={Window.focus("estimate-{gap + 1}")}>
        "Go to question {gap + 1}"
      </button>
    } else {
      <span class="success end">"You've finished this round."</span>
    }
  </div>
}

view EstimateRow(paper: Summary, entry: Entry) {
  var dragged: Count? = none
  var refused: Text? = none
  live saving = Server.estimates.set.pending_for(entry.question_id)
  live latest = if @saving is some(call) { call.count } else { entry.first?.count }
  live shown = if @dragged is none { @latest } else { @dragged }

  fn save(count: Count?) {
    (@dragged, @refused) = (none, none)
    Server.estimates.set(entry.question_id, paper.id, count)
  }

  // A drag that ends where it began sends no change, so the pointer's events end it too.
  fn end_drag() {
    if @dragged is some(count) { save(count) }
  }

  fn save_typed(typed: Str) {
    if typed.is_blank() { return save(none) }
    if typed.trim().to_int() is some(whole) and Count.of(whole) is some(count) {
      save(count)
    } else {
      @refused = Text(typed)
    }
  }

  <QuestionHeading number={entry.number} wording={entry.wording}/>
  <div class="estimate">
    // The keyboard has the field, so Tab skips the slider.
    <input
      type="range"
      min="0"
      max="100"
      tabindex="-1"
      aria-label="Slider for question {entry.number}"
      class.unset={@shown is none}
      value={@shown else 0}
      on.input={@dragged = value}
      on.change={end_drag()}
      on.pointerup={end_drag()}
      on.pointercancel={@dragged = none}
    />
    <input
      id="estimate-{entry.number}"
      inputmode="numeric"
      autocomplete="off"
      aria-label="Estimate for question {entry.number}"
      value={if @shown is some(count) { "{count}" } else { "" }}
      on.change={save_typed(value)}
      on.keydown.enter={Window.focus(
        if entry.number < paper.question_count { "estimate-{entry.number + 1}" } else { "progress" }
      )}
    />
    <span class="muted">"of 100"</span>
    <span class="saved success">
      if entry.first is not none and @saving is none {
        <Icon name={icons.check} aria-label="Saved"/>
      }
    </span>
    if @refused is some(typed) {
      <small class="danger" role="alert">
        "“{typed}” wasn't saved. Enter a whole number from 0 to 100."
      </small>
    }
  </div>
  <ReasonLine paper_id={paper.id} entry={entry}/>
}

view ReasonLine(paper_id: Text, entry: Entry) {
  live reason = entry.first?.reason else ""
  var is_editing = false

  <div class="reason">
    if @is_editing {
      <ReasonForm
        paper_id={paper_id}
        question_id={entry.question_id}
        reason={@reason}
        on.close={@is_editing = false}
      />
    } else {
      label = if @reason.is_blank() { "Add a reason" } else { "Edit your reason" }
      if not @reason.is_blank() { <q class="as-typed muted">{@reason}</q> }
      <button
        class="link"
        aria-label="{label} for question {entry.number}"
        disabled={entry.first is none}
        on.click={@is_editing = true}
      >
        {label}
      </button>
    }
  </div>
}

view ReasonForm(paper_id: Text, question_id: Text, reason: Reason, on.close) {
  var draft = Draft.of(reason)

  <form
    edits={edit @draft}
    key={question_id}
    on.submit={
      await Server.estimates.explain(question_id, paper_id, form)
      on.close()
    }
  >
    <div>
      <label>
        "Your reason"
        <textarea value={edit @draft} autofocus></textarea>
      </label>
    </div>
    <div class="row">
      <button class="small">"Save reason"</button>
      <button type="button" class="ghost small" on.click={on.close()}>"Cancel"</button>
      <small class="muted">
        "The panel reads this in round two. Only the chair sees your name."
      </small>
    </div>
  </form>
}
