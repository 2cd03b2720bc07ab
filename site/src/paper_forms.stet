// The dialogs that start a paper and edit its details.
import editing { Draft }
import router
import widgets/dialog
import ../../src/papers { Summary }
import ../../src/rows { Details }
import ./layout { Field }

pub view NewPaperDialog(on.close) {
  var draft = Draft<Details>.blank()

  <dialog.Dialog aria-label="Start a paper" on.close={on.close()}>
    <form
      edits={edit @draft}
      key={1}
      on.submit={
        id = await Server.papers.create(form)
        router.push("/papers/{id}")
      }
    >
      <h2>"Start a paper"</h2>
      <DetailsFields details={edit @draft}/>
      <footer>
        <button type="button" on.click={on.close()}>"Cancel"</button>
        <button class="primary">"Create"</button>
      </footer>
    </form>
  </dialog.Dialog>
}

pub view DetailsDialog(paper: Summary, on.close) {
  var draft = Draft.of(paper.details)

  <dialog.Dialog aria-label="The paper's details" on.close={on.close()}>
    <form
      edits={edit @draft}
      key={paper.id}
      on.submit={
        await Server.papers.update(paper.id, form)
        on.close()
      }
    >
      <h2>"The paper's details"</h2>
      <DetailsFields details={edit @draft}/>
      <footer>
        <button type="button" on.click={on.close()}>"Cancel"</button>
        <button class="primary">"Save"</button>
      </footer>
    </form>
  </dialog.Dialog>
}

view DetailsFields(edit details: Draft<Details>) {
  <Field label="Title" value={edit @details.title} required autofocus/>
  <div>
    <label>
      "The barely qualified candidate"
      <textarea
        rows="4"
        placeholder="What can they do, and where do they struggle? Judges read this before they estimate."
        value={edit @details.profile}
      ></textarea>
    </label>
  </div>
}
