// The pass mark, the questions that divided the panel, and the working.
import locale
import ../../src/papers { Summary }
import ../../src/report { Finding, Report }
import ./finding_card { Figures }
import ./finding_dialog { FindingDialog }
import ./findings_table { FindingsTable }
import ./impact_view { ImpactView }
import ./judges_table { JudgesTable }
import ./naming { Judge }
import ./own_mark { OwnMark }
import ./parts { Profile, QuestionHeading }
import ./spread { Legend, Spread }
import ./words

pub view ResultsView(paper: Summary, results: Report, judges: List<Judge>) {
  var opened_id: Text? = none

  <PassMark results={results} is_final={paper.stage is :finished}/>
  if results.impact is some(impact) {
    <ImpactView impact={impact} is_final={paper.stage is :finished}/>
  }
  <Profile text={paper.details.profile}/>
  <section>
    <header>
      <h2>"Where the panel disagreed most"</h2><Legend has_mine={not paper.is_chair}/>
    </header>
    if results.most_disputed.is_empty() {
      <p class="empty">"The estimates agree on every question."</p>
    }
    <ol class="disputed">
      for finding in results.most_disputed {
        <DisputedCard finding={finding} on.open={@opened_id = finding.id}/>
      }
    </ol>
  </section>
  <section>
    <hgroup>
      <h2>"How it adds up"</h2>
      <p>
        "Each question adds its points times its middle estimate out of 100. Its disagreement is how far the estimates lie from that middle, on average."
      </p>
    </hgroup>
    <FindingsTable findings={results.findings} on.open={@opened_id = value}/>
    <p class="sum">
      "Total " <b>"{results.exact_total}"</b> ", rounded up to " <b>"{results.pass_mark}"</b>
    </p>
  </section>
  if paper.is_chair {
    <JudgesTable results={results} judges={judges} is_final={paper.stage is :finished}/>
  }
  if results.findings.first_where(it => it.id == @opened_id) is some(finding) {
    <FindingDialog finding={finding} judges={judges} on.close={@opened_id = none}/>
  }
}

view PassMark(results: Report, is_final: Bool) {
  live fraction = F64(results.pass_mark) / F64(results.total_points)
  live opinions = results.findings.flat_map(it => it.opinions)

  <div class="card pass-mark">
    <div>
      <h2>
        if is_final { "The pass mark" } else { "Provisional pass mark" }
      </h2>
      <p class="mark"><b>"{results.pass_mark}"</b>" of {words.points(results.total_points)}"</p>
    </div>
    <div class="stack">
      <div class="ruler" aria-hidden="true">
        <div class="failing" style.width="{@fraction * 100.0}%"></div>
      </div>
      <p class="row bands">
        if results.pass_mark > 0 { <span class="muted">"Fail: 0–{results.pass_mark - 1}"</span> }
        <span class="primary end">"Pass: {results.pass_mark}–{results.total_points}"</span>
      </p>
      <dl class="facts">
        <div>
          <dt>"Share of the paper"</dt><dd>{locale.percent(@fraction, max_decimals: 1)}</dd>
        </div>
        <div><dt>"Before rounding"</dt><dd>{locale.number(results.exact_total)}</dd></div>
        if is_final {
          <div><dt>"After round one"</dt><dd>"{results.first_pass_mark}"</dd></div>
          <div>
            <dt>"Estimates revised"</dt>
            <dd>"{@opinions.count(it => it.revised is not none)} of {@opinions.size}"</dd>
          </div>
        }
      </dl>
      <OwnMark results={results}/>
    </div>
  </div>
}

view DisputedCard(finding: Finding, on.open) {
  <li class="card">
    <QuestionHeading number={finding.number} wording={finding.wording}/>
    <div class="at-foot"><Spread finding={finding} has_labels/></div>
    <Figures finding={finding} is_disputed/>
    <button
      class="small screen-only"
      aria-label="What was said of question {finding.number}"
      on.click={on.open()}
    >
      "What was said"
    </button>
  </li>
}
