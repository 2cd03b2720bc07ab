// What the chair sees while a round is open.
import ../../src/panel { Judge }
import ../../src/papers { Summary }
import ../../src/questions { Question }
import ./panel_card { PanelCard }
import ./parts { Banner, Profile, QuestionHeading }

pub view FirstRoundProgress(paper: Summary, listed: List<Question>, judges: List<Judge>) {
  live finished = judges.count(judge => judge.estimated == listed.size)

  <Banner
    title="Judges finished: {@finished} of {judges.size}"
    detail="The estimates are hidden, from you too, until you close the round."
  />
  <div class="with-sidebar">
    <div class="stack">
      <Profile text={paper.details.profile}/>
      <ul class="list">
        for i, question in listed {
          <li><QuestionHeading number={i + 1} wording={question.wording}/></li>
        }
      </ul>
    </div>
    <PanelCard paper={paper} judges={judges}/>
  </div>
}
