// Where a paper's chair chooses who is to take it over.
import router
import text_search
import widgets/combobox { Combobox }
import widgets/dialog
import ../../src/papers
import ../../src/people { Person }
import ./naming { Judge }

pub view HandOverButton(paper_id: Text, judges: List<Judge>) {
  var is_choosing = false

  action hand_over(person: Person) {
    skip if running

    detail = "{person.name} ({person.email}) will be its chair at once, and won't be mailed. You'll lose the paper: it leaves your list, and you can't open or change it unless it's handed back."
    if await dialog.confirm(
      "Hand this paper over?",
      detail: detail,
      accept: "Hand it over",
      is_destructive: true,
    ) {
      await Server.papers.hand_over(paper_id, person.id)
      router.push("/")
    }
  }

  <button class="screen-only" on.click={@is_choosing = true}>"Hand over"</button>
  if @is_choosing {
    <ChairDialog
      judges={judges}
      on.pick={
        @is_choosing = false
        hand_over(value)
      }
      on.close={@is_choosing = false}
    />
  }
}

view ChairDialog(judges: List<Judge>, on.pick: Person, on.close) {
  var typed = ""
  live everyone = Server.people.list()
  live choices = (@everyone else []).filter(person => {
    person.role is :chair | :admin
      and not (person.is_me or person.is_invited or person.is_disabled)
      and not judges.any(judge => judge.id == person.id)
      and text_search.contains("{person.name} {person.email}", @typed)
  })

  // This names people, so it isn't printed.
  <dialog.Dialog class="screen-only" aria-label="Choose the new chair" on.close={on.close()}>
    <div class="stack">
      <h2>"Choose the new chair"</h2>
      <p class="muted">
        "It can be another chair or an admin, if they've accepted their invitation, aren't disabled and aren't on this paper's panel."
      </p>
      <Combobox
        aria-label="New chair"
        placeholder="Find them by name or email"
        autofocus
        text={@typed}
        options={@choices}
        mode={:always_open}
        no_options={
          if @everyone is none { none } else { "Nobody who could take it over was found." }
        }
        on.input={@typed = value}
        on.pick={on.pick(value)}
      >
        view row(person) {
          <span>{person.name}</span> <small class="address">" {person.email}"</small>
        }
      </Combobox>
      <button on.click={on.close()}>"Cancel"</button>
    </div>
  </dialog.Dialog>
}
