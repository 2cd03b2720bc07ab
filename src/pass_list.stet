// Who passed, for the chair of a finished paper.
import calls
import server/backend { User }
import ./access
import ./facts
import ./report
import ./rows { Candidate, Stage, Title }
import ./scoring
import ./state { State }

pub type Verdict = passed | failed | absent

pub data Line { candidate: Candidate, verdict: Verdict }

pub data PassList { title: Title, pass_mark: Int, lines: List<Line> }

export query get(user: User, db: State, paper_id: Text) -> PassList {
  claim if succeeds {
    db.papers.get(paper_id) is some(paper)
      and paper.chair_id == user.id
      and paper.stage is :finished
      and result.title == paper.details.title
  }

  claim if succeeds {
    result.pass_mark == facts.pass_mark(db, paper_id, :finished)
      and result.lines.map(it => it.candidate) == facts.candidates(db, paper_id)
      and every line in result.lines { line.is_true_for(result.pass_mark) }
  }

  chair = access.chair(db, user, paper_id, Stage.all)
  if chair.paper.stage != :finished {
    fail calls.invalid("There's no pass list until both rounds have closed.")
  }

  saved = access.score_list(db, chair) else fail calls.invalid("This paper has no scores.")
  pass_mark = (report.seen_by(db, chair) else panic("a finished paper has a report")).pass_mark
  PassList {
    title: chair.paper.details.title,
    pass_mark,
    lines: saved.candidates.map(candidate => Line {
      candidate,
      verdict: verdict(candidate.score, pass_mark),
    }),
  }
}

fn verdict(score: Int?, pass_mark: Int) -> Verdict {
  if scoring.passes(score else return :absent, pass_mark) { :passed } else { :failed }
}

spec fn Line.is_true_for(self, pass_mark: Int) -> Bool {
  match @verdict {
    :passed => @candidate.score is some(score) and score >= pass_mark
    :failed => @candidate.score is some(score) and score < pass_mark
    :absent => @candidate.score is none
  }
}
