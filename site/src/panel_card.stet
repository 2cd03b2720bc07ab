// The chair's list of a paper's judges.
import avatar { Avatar }
import icons { Icon }
import text_search
import widgets/combobox { Combobox }
import ../../src/panel
import ../../src/papers { Summary }
import ../../src/people
import ./naming { Judge }

pub view PanelCard(paper: Summary, judges: List<Judge>) {
  live may_change = paper.stage is :draft | :first_round

  // A printout gets handed round, so it leaves out the panel.
  <div class="card stack screen-only">
    <h3>"The panel"</h3>
    if judges.is_empty() { <p class="muted">"Nobody is on the panel yet."</p> }
    <ul class="list panel" tabindex="-1">
      for judge in judges {
        <li>
          <Avatar name={judge.name} aria-hidden="true"/>
          <div>
            <b>{judge.name}</b>
            <small class="address">" {judge.email}"</small>
            if paper.stage is :first_round {
              <progress
                aria-hidden="true"
                max={paper.question_count}
                value={judge.estimated}
              ></progress>
              <small>"{judge.estimated} of {paper.question_count} estimated"</small>
            }
          </div>
          if @may_change and judge.estimated == 0 {
            <button
              class="ghost icon small"
              aria-label="Take {judge.label} off the panel"
              on.click={await Server.panel.remove(paper.id, judge.id)}
            >
              <Icon name={icons.x}/>
            </button>
          }
        </li>
      }
    </ul>
    if @may_change { <JudgePicker paper_id={paper.id} judges={judges}/> }
  </div>
}

view JudgePicker(paper_id: Text, judges: List<Judge>) {
  var typed = ""
  live everyone = Server.people.list()
  live past_chairs = Server.panel.past_chairs(paper_id)
  live choices = (@everyone else []).filter(person => {
    not (person.is_me or person.is_disabled or judges.any(judge => judge.id == person.id))
      and @past_chairs is some(barred)
      and not barred.has(person.id)
      and text_search.contains("{person.name} {person.email}", @typed)
  })

  <Combobox
    aria-label="Add a judge"
    placeholder="Add a judge by name or email"
    text={@typed}
    options={@choices}
    mode={:auto_highlight}
    no_options="Nobody else matches."
    on.input={@typed = value}
    on.pick={
      @typed = ""
      await Server.panel.add(paper_id, value.id)
    }
  >
    view row(person) {
      <span>{person.name}</span> <small class="address">" {person.email}"</small>
    }
  </Combobox>
  <small class="muted">
    "If they have no account yet, " <a href="/people">"invite them"</a> "."
  </small>
}
