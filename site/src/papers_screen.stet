// The first screen lists the papers that someone chairs or judges.
import icons { Icon }
import widgets/dialog
import ../../src/account
import ../../src/papers
import ./layout { Field, Shell }

view PapersScreen() at "/" in Shell {
  live listed = await Server.papers.list()
  live is_chair = await Server.account.is_chair()
  var is_adding = false

  <title>"Your papers"</title>
  <header>
    <h1>"Your papers"</h1>
    if @is_chair {
      <button class="primary" on.click={@is_adding = true}>
        <Icon name={icons.plus}/>"New paper"
      </button>
    }
  </header>
  if @listed.is_empty() { <p class="empty">"You have no papers yet."</p> }
  <ul class="list">
    for paper in @listed { <li><h3>{paper.title}</h3></li> }
  </ul>
  if @is_adding { <NewPaperDialog on.close={@is_adding = false}/> }
}

view NewPaperDialog(on.close) {
  <dialog.Dialog aria-label="Start a paper" on.close={on.close()}>
    <form
      on.submit={
        _ = await Server.papers.create(form)
        on.close()
      }
    >
      <h2>"Start a paper"</h2>
      <Field label="Title" name="title" required autofocus/>
      <label>"The barely qualified candidate" <textarea name="profile"></textarea></label>
      <footer>
        <button type="button" on.click={on.close()}>"Cancel"</button>
        <button class="primary">"Create"</button>
      </footer>
    </form>
  </dialog.Dialog>
}
