// Phrases that several screens use.
import locale
import ../../src/impact { Passing }
import ../../src/scoring { Tenths }

pub fn points(count: Int) -> Text { count.with_noun("point", "points") }

pub fn candidates(count: Int) -> Text { count.with_noun("candidate", "candidates") }

pub fn share(percent: Tenths) -> Text { "{locale.number(percent, decimals: 1)}%" }

// As in "5, or 71.4%".
pub fn passing(passed: Passing) -> Text {
  "{locale.number(passed.count)}, or {share(passed.share)}"
}
