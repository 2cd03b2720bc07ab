// A draft's questions, for its chair to add, edit, reorder and remove.
import calls
import editing { Draft }
import icons { Icon }
import extra/sortable { Sortable }
import widgets/dialog
import ../../src/questions { Question, Removal }
import ../../src/rows { Wording }
import ./layout { Field }
import ./parts { QuestionHeading }
import ./question_pasting { PasteQuestions }
import ./words

pub view QuestionList(paper_id: Text, saved: List<Question>) {
  // A dropped question stays where it was put while the move is being saved.
  live shown = {
    var ordered = copy saved
    for call in Server.questions.move.pending {
      move(edit ordered, call.args.question_id, call.args.before_id)
    }

    ordered
  }

  <div class="stack">
    <div class="row">
      <h2>"Questions"</h2>
      <span class="muted end">"{words.points(saved.sum(it => it.wording.points))} in all"</span>
    </div>
    if saved.is_empty() {
      <p class="empty">"List the paper's questions, and what each is worth."</p>
    } else {
      <Sortable
        items={@shown}
        id={question => question.id}
        name={question => question.wording.text}
        label="Questions"
        by_handle_only
        on.move={Server.questions.move(paper_id, value.id, value.before)}
      >
        view row(question) {
          <QuestionRow paper_id={paper_id} question={question}/>
        }
      </Sortable>
    }
    <NewQuestionForm paper_id={paper_id}/>
  </div>
}

fn move(edit ordered: List<Question>, id: Str, before_id: Text?) {
  moved = ordered.remove(ordered.find_where(it => it.id == id) else return)
  ordered.insert(ordered.find_where(it => it.id == before_id) else ordered.size, moved)
}

view QuestionRow(paper_id: Text, question: Question) {
  live decision = calls.deciding_on(Removal { id: question.id, wording: question.wording })
  var is_editing = false

  action remove() {
    skip if running

    if await dialog.confirm(
      "Remove question {question.number}?",
      accept: "Remove",
      is_destructive: true,
    ) {
      await Server.questions.remove(paper_id, @decision.seen)
    }
  }

  <QuestionHeading number={question.number} wording={question.wording} is_row>
    <button
      class="ghost icon small"
      aria-label="Edit question {question.number}"
      on.click={@is_editing = true}
    >
      <Icon name={icons.pencil}/>
    </button>
    <button
      class="ghost icon small"
      aria-label="Remove question {question.number}"
      on.click={remove()}
    >
      <Icon name={icons.trash_2}/>
    </button>
  </QuestionHeading>
  if @is_editing {
    <QuestionDialog
      key={question.id}
      paper_id={paper_id}
      question={question}
      on.close={@is_editing = false}
    />
  }
}

view QuestionDialog(paper_id: Text, question: Question, on.close) {
  var draft = Draft.of(question.wording)

  <dialog.Dialog aria-label="Edit a question" on.close={on.close()}>
    <form
      edits={edit @draft}
      key={question.id}
      on.submit={
        await Server.questions.update(paper_id, question.id, form)
        on.close()
      }
    >
      <h2>"Edit a question"</h2>
      <div>
        <label>"Question" <textarea value={edit @draft.text} required autofocus></textarea></label>
      </div>
      <Field label="Its points" inputmode="numeric" value={edit @draft.points} required/>
      <footer>
        <button type="button" on.click={on.close()}>"Cancel"</button>
        <button class="primary">"Save"</button>
      </footer>
    </form>
  </dialog.Dialog>
}

view NewQuestionForm(paper_id: Text) {
  var is_pasting = false

  fn add(wording: Wording) { await Server.questions.add(paper_id, [wording]) }

  <form
    class="card"
    key={paper_id}
    on.submit={
      await add(form)
      form.reset()
      Window.focus("new-question")
    }
  >
    <div class="new-question">
      <div>
        <label>"New question" <textarea id="new-question" name="text" required></textarea></label>
      </div>
      <Field label="Points" name="points" inputmode="numeric" value="1" required/>
    </div>
    <div class="row">
      <button><Icon name={icons.plus}/>"Add question"</button>
      <button type="button" class="ghost" on.click={@is_pasting = true}>
        <Icon name={icons.clipboard_paste}/>"Paste a list"
      </button>
    </div>
  </form>
  if @is_pasting {
    <PasteQuestions paper_id={paper_id} on.close={@is_pasting = false}/>
  }
}
