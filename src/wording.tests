// How a question's spaces and line breaks are shown. A test can't see where a word starts, so these
// use runs of spaces that are wider than the window, and count the lines that a question takes up.
import test_tabs { BrowserTab, css }
import server/scenarios
import ./board { close_round_one, draft_of, each_worth, with_one_judge }
import ./main { play }
import ./panel
import ./rounds

with scenarios, test_tabs

const sheet_width = 718  // A4, inside its margins
const gap: Text = " ".repeat(600)

// The elements that show just this wording.
fn showing(text: Str, inside: Str = "body") -> Text {
  css("{inside} :not(:has(*))", text: text.words().list().join(" "))
}

fn height(tab: BrowserTab, text: Str) -> F64 { tab.bounding_box(showing(text)).height }

test "a judge sees which of two programs has its last line indented" {
  set_time_limit(5m)
  play(() => {
    program = "What does this print?\nfor i in range(3):\n    pass\n"
    (inside, after) = ("{program}{gap}print(i)", "{program}print(j)")
    board = with_one_judge(texts: [inside, after])
    tab = board.open(board.ann)
    expect height(tab, inside) > height(tab, after)
  })
}

// Takes a paper of two questions through every screen, printout and dialog that shows them. `look`
// is given the tab twice for each, once for each question.
fn look_everywhere(texts: [Str], width: Int, look: fn(BrowserTab, Str)) {
  board = with_one_judge(texts: texts)
  board.chair.send(Server.panel.add(board.id, board.judge_ids[1]))
  board.estimate(board.bo, [60, 60])
  draft_id = draft_of(board.chair, each_worth(10, texts))
  look_at(board.chair.open_tab("/papers/{draft_id}"), texts, width, look)
  for person in [board.chair, board.ann] { look_at(board.open(person), texts, width, look) }

  close_round_one(board.chair, board.id)
  look_at(board.open(board.ann), texts, width, opening: "Revise", look)
  look_at(board.open(board.chair), texts, width, opening: "What was said of", look)

  board.chair.send(Server.rounds.close_second(board.id))
  look_at(board.open(board.ann), texts, width, opening: "What was said of", look)
}

fn look_at(
  tab: BrowserTab,
  texts: [Str],
  width: Int,
  opening: Str? = none,
  look: fn(BrowserTab, Str),
) {
  for is_printing in [true, false] {
    tab.resize(if is_printing { sheet_width } else { width }, 2_000)
    tab.set_printing(is_printing)
    for text in texts { look(tab, showing(text)) }
  }

  if opening is some(button) {
    for i, text in texts {
      tab.click("{button} question {i + 1}")
      look(tab, showing(text, inside: "dialog"))
      tab.press("escape")
    }
  }

  tab.close()
}

test "every screen and printout shows a question's spaces and line breaks" {
  set_time_limit(5m)
  width = each(360, 1_200)
  play(() => {
    // If nothing is dropped, each of these takes up five lines.
    var heights = List<List<F64>>()
    look_everywhere(["{gap}A{gap}b\n{gap}c", "V\nw\nx\ny\nz"], width, (tab, shown) => {
      heights.push(tab.bounding_boxes(shown).map(box => box.height.round()))
    })

    for pair in heights.chunks(2) { expect pair[0] == pair[1] and pair[0].all(it => it > 60.0) }
  })
}

test "a question that is one line of 2,000 characters wraps on a phone" {
  set_time_limit(5m)
  play(() => {
    look_everywhere(["w".repeat(2_000), "A{" ".repeat(1_998)}b"], 360, (tab, shown) => {
      expect tab.is_visible(shown) and not tab.overflows_horizontally(css("html, dialog[open]"))
    })
  })
}
