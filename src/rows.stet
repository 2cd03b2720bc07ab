// The rows that the server saves. A form shows the message that follows each `where`.

pub type Title = Text
  where not it.is_blank() and it.char_count() <= 120, "Enter a title of up to 120 characters."

// The chair's description of a barely qualified candidate, so that the judges picture the same one.
pub type Profile = Text where it.char_count() <= 2_000, "Keep this to 2,000 characters."

pub data Details { title: Title, profile: Profile }

// A paper with a mistake in it can be withdrawn in round one, and its estimates then stay hidden.
pub type Stage = draft | first_round | second_round | finished | withdrawn

pub fn Stage.is_past_round_one(self) -> Bool { self is :second_round | :finished }

// `since` is when the paper reached its stage.
pub data Paper { chair_id: Text, details: Details, stage: Stage, since: Moment }

pub type QuestionText = Text
  where not it.is_blank() and it.char_count() <= 2_000,
    "Enter a question of up to 2,000 characters."

pub type Points = Int where 1 <= it <= 1_000, "Enter a whole number from 1 to 1,000."

pub data Wording { text: QuestionText, points: Points }

// A paper's questions go in the order of their positions, which may have gaps.
pub data SavedQuestion { position: Int, wording: Wording }

// A judge's place on a panel. In round two, they tell the chair when they have no more to revise.
pub data Seat { is_done: Bool = false }

// How many of a hundred barely qualified candidates would answer a question correctly.
pub type Count = Int where 0 <= it <= 100, "Enter a whole number from 0 to 100."

pub type Reason = Text where it.char_count() <= 500, "Keep your reason to 500 characters."

pub data Estimate { count: Count, reason: Reason = "" }

// A candidate's number will do as their name.
pub type CandidateName = Text where 1 <= it.char_count() <= 40

// Someone who was absent has no score.
pub data Candidate { name: CandidateName, score: Int? }

// A paper's candidates, in the order that they were pasted.
pub data ScoreList { candidates: List<Candidate>, entered: Moment }
