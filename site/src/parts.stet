// Small views that appear at several of a paper's stages.
import ../../src/rows { Wording }
import ./words

// Says where things stand. Its children are the buttons for what comes next.
pub view Banner(title: Str, detail: Str, children: view()) {
  <div class="banner">
    <div><h2>{title}</h2><p>{detail}</p></div>
    children()
  </div>
}

pub view Profile(text: Str) {
  if not text.is_blank() {
    <div class="profile">
      <h3>"The barely qualified candidate"</h3>
      <p class="as-typed">{text}</p>
    </div>
  }
}

// Its children are buttons, which follow the points. Another `class` lays it out in another way.
pub view QuestionHeading(
  number: Int,
  wording: Wording,
  class: HtmlName = "question-heading",
  children: view(),
) {
  <div class={class}>
    <span class="question-number">"{number}"</span>
    <p class="as-typed">{wording.text}</p>
    <span class="badge">{words.points(wording.points)}</span>
    children()
  </div>
}
