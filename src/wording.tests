// How a question's spaces and line breaks are shown. A test can't see where a word starts, so these
// use runs of spaces that are wider than the window, and count the lines that a question takes up.
import test_tabs { BrowserTab, css }
import server/scenarios
import ./board { with_one_judge }
import ./main { play }

with scenarios, test_tabs

const gap: Text = " ".repeat(600)

// The elements that show just this wording.
fn showing(text: Str) -> Text { css(":not(:has(*))", text: text.words().list().join(" ")) }

fn height(tab: BrowserTab, text: Str) -> F64 { tab.bounding_box(showing(text)).height }

test "a judge sees which of two programs has its last line indented" {
  set_time_limit(5m)
  play(() => {
    program = "What does this print?\nfor i in range(3):\n    pass\n"
    (inside, after) = ("{program}{gap}print(i)", "{program}print(j)")
    board = with_one_judge(texts: [inside, after])
    tab = board.open(board.ann)
    expect height(tab, inside) > height(tab, after)
  })
}
