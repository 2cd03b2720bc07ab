// Small views that appear at several of a paper's stages.
import ../../src/rows { Wording }
import ./words

// Says where things stand. Its children are the buttons for what comes next.
pub view Banner(title: Str, detail: Str, children: view()) {
  <div class="banner">
    <div><h2>{title}</h2><p>{detail}</p></div>
    children()
  </div>
}

pub view Profile(text: Str) {
  if not text.is_blank() {
    <div class="profile">
      <h3>"The barely qualified candidate"</h3>
      <p class="as-typed">{text}</p>
    </div>
  }
}

// As a row in a draft's list, it has buttons for children, and wraps to make room for them.
pub view QuestionHeading(number: Int, wording: Wording, is_row: Bool = false, children: view()) {
  <div class={if is_row { "question-row" } else { "question-heading" }}>
    <span class="question-number">"{number}"</span>
    <p class="as-typed">{wording.text}</p>
    <span class="badge">{words.points(wording.points)}</span>
    children()
  </div>
}
