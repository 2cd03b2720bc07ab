// Phrases that several screens use.

pub fn points(count: Int) -> Text { count.with_noun("point", "points") }

pub fn candidates(count: Int) -> Text { count.with_noun("candidate", "candidates") }
