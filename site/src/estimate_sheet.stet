// Where a judge gives their first estimates. estimate_saving.stet says when each is saved.
import browser
import editing { Draft }
import icons { Icon }
import ../../src/estimates { Entry }
import ../../src/papers { Summary }
import ../../src/rows { Count, Reason }
import ./estimate_saving { Editing, estimate_saver, has_tick, read_count }
import ./parts { Banner, Profile, QuestionHeading }

const progress_id = "progress"

fn field_id(number: Int) -> HtmlName { "estimate-{number}" }

pub view EstimateSheet(paper: Summary, entries: List<Entry>) {
  // This is kept here and not in each row, since the bottom bar counts the ticks.
  var editing_by_row = entries.map(_ => Editing {})
  live ticks = List.filled_by(entries.size, i => has_tick(entries[i], @editing_by_row[i]))
  live given = @ticks.count(is_saved => is_saved)

  <Banner
    title="Picture a hundred barely qualified candidates"
    detail="How many would answer each question correctly? Until the chair closes the round, only you see your estimates, and you can change them."
  />
  <Profile text={paper.details.profile}/>
  <ol class="cards">
    for i, entry in entries {
      <li class="card">
        // allow(old-index): A paper's questions are fixed once round one has opened.
        <EstimateRow
          paper={paper}
          entry={entry}
          editing={edit @editing_by_row[i]}
          is_saved={@ticks[i]}
        />
      </li>
    }
  </ol>
  <div class="bottom-bar" id={progress_id} tabindex="-1">
    <progress aria-hidden="true" max={entries.size} value={@given}></progress>
    <b role="status">"{@given} of {entries.size} saved"</b>
    if @ticks.find(false) is some(gap) {
      <button class="small end" on.click={Window.focus(field_id(gap + 1))}>
        "Go to question {gap + 1}"
      </button>
    } else {
      <span class="success end">"You've finished this round."</span>
    }
  </div>
}

view EstimateRow(paper: Summary, entry: Entry, edit editing: Editing, is_saved: Bool) {
  live saver = estimate_saver(paper.id, entry, on.type: @editing.typed = value)
  live text = @editing.text(@saver.latest)

  fn end_drag() {
    count = @editing.dragged else return
    @editing.dragged = none
    @saver.save_or_give_up(count)
  }

  fn leave_field() {
    // Turning to another window blurs the field too, but leaves the cursor in it.
    if document.active_element?.id == field_id(entry.number) { return }

    // A mouse may have begun a drag by now, which goes on.
    if @editing.typed is some(typed) { @saver.leave_field(typed) }
  }

  <QuestionHeading number={entry.number} wording={entry.wording}/>
  <div class="estimate">
    <Slider
      number={entry.number}
      count={if read_count(@text) is some(count) { some(count) } else { @saver.latest }}
      on.drag={@editing.dragged = value}
      on.drop={end_drag()}
    />
    <input
      id={field_id(entry.number)}
      inputmode="numeric"
      autocomplete="off"
      aria-label="Estimate for question {entry.number}"
      value={@text}
      on.input={@saver.take_key(value)}
      on.blur={leave_field()}
      on.keydown.enter={Window.focus(
        if entry.number < paper.question_count { field_id(entry.number + 1) } else { progress_id }
      )}
    />
    <span class="muted">"of 100"</span>
    <span class="saved success">
      if is_saved {
        <Icon name={icons.check} aria-label="Saved"/>
      }
    </span>
    if @saver.problem is some(message) { <small class="danger" role="alert">{message}</small> }
  </div>
  <ReasonLine paper_id={paper.id} entry={entry}/>
}

// `on.drag` is given none if the drag is called off. One that ends where it began sends no change,
// so the pointer's release counts as a drop too.
view Slider(number: Int, count: Count?, on.drag: Count?, on.drop) {
  // The keyboard has the field, so Tab skips the slider.
  <input
    type="range"
    min="0"
    max="100"
    tabindex="-1"
    aria-label="Slider for question {number}"
    class.unset={count is none}
    value={count else 0}
    on.input={on.drag(value)}
    on.change={on.drop()}
    on.pointerup={on.drop()}
    on.pointercancel={on.drag(none)}
  />
}

view ReasonLine(paper_id: Text, entry: Entry) {
  live reason = entry.first?.reason else ""
  var is_editing = false

  <div class="reason">
    if @is_editing {
      <ReasonForm
        paper_id={paper_id}
        question_id={entry.question_id}
        reason={@reason}
        on.close={@is_editing = false}
      />
    } else {
      label = if @reason.is_blank() { "Add a reason" } else { "Edit your reason" }
      if not @reason.is_blank() { <q class="as-typed muted">{@reason}</q> }
      <button
        class="link"
        aria-label="{label} for question {entry.number}"
        disabled={entry.first is none}
        on.click={@is_editing = true}
      >
        {label}
      </button>
    }
  </div>
}

view ReasonForm(paper_id: Text, question_id: Text, reason: Reason, on.close) {
  var draft = Draft.of(reason)

  <form
    edits={edit @draft}
    key={question_id}
    on.submit={
      await Server.estimates.explain(question_id, paper_id, form)
      on.close()
    }
  >
    <div>
      <label>
        "Your reason"
        <textarea value={edit @draft} autofocus></textarea>
      </label>
    </div>
    <div class="row">
      <button class="small">"Save reason"</button>
      <button type="button" class="ghost small" on.click={on.close()}>"Cancel"</button>
      <small class="muted">
        "The panel reads this in round two. Only the chair sees your name."
      </small>
    </div>
  </form>
}
