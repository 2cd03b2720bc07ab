// One paper. What it shows depends on its stage, and on whether the user chairs or judges it.
import ../../src/candidates
import ../../src/papers
import ../../src/questions
import ../../src/panel
import ../../src/estimates
import ../../src/report
import ./chair_view { FirstRoundProgress, SecondRoundProgress }
import ./copying { CopyButton }
import ./draft_view { DraftView }
import ./estimate_sheet { EstimateSheet }
import ./exporting { ExportButtons }
import ./handing_over { HandOverButton }
import ./layout { Shell }
import ./naming
import ./parts { Banner }
import ./results_view { ResultsView }
import ./revision_sheet { RevisionSheet }
import ./scores_bar { ScoresBar }
import ./stages { Steps }

view PaperScreen(id: Text) at "/papers/{id}" in Shell {
  live paper = await Server.papers.get(id)
  live listed = await Server.questions.list(id)
  live seated = await Server.panel.list(id)
  live addresses = await Server.panel.addresses(id)
  live entries = await Server.estimates.mine(id)
  live results = await Server.report.get(id)
  live receipt = await Server.candidates.receipt(id)
  live judges = naming.with_addresses(@seated, @addresses)

  <title>{@paper.details.title}</title>
  <header>
    <hgroup>
      <h1>{@paper.details.title}</h1>
      <p>"Chaired by {@paper.chair} · {stages.latest_event(@paper)}"</p>
    </hgroup>
    if @paper.is_chair { <HandOverButton paper_id={id} judges={@judges}/> }
    if @paper.is_chair and @paper.stage is :finished | :withdrawn { <CopyButton paper_id={id}/> }
    if @paper.stage is :finished and @results is some(shown) {
      <ExportButtons title={@paper.details.title} results={shown}/>
    }
  </header>
  if @paper.stage != :withdrawn { <Steps current={@paper.stage}/> }
  if @paper.is_chair and @paper.stage is not :draft | :withdrawn {
    <ScoresBar paper_id={id} receipt={@receipt} is_final={@paper.stage is :finished}/>
  }
  match @paper.stage {
    :draft => <DraftView paper={@paper} listed={@listed} judges={@judges}/>
    :first_round if @paper.is_chair => <FirstRoundProgress
      paper={@paper}
      listed={@listed}
      judges={@judges}
    />
    :first_round => <EstimateSheet paper={@paper} entries={@entries}/>
    :withdrawn => <Banner
      title="This paper has been withdrawn"
      detail="It has no pass mark, and its estimates will never be shown."
    />
    :second_round if @paper.is_chair => {
      <SecondRoundProgress paper={@paper} judges={@judges}/>
      if @results is some(shown) {
        <ResultsView paper={@paper} results={shown} judges={@judges}/>
      }
    }
    :second_round => if @results is some(shown) {
      <RevisionSheet paper={@paper} results={shown} entries={@entries}/>
    }
    :finished => if @results is some(shown) {
      <ResultsView paper={@paper} results={shown} judges={@judges}/>
    }
  }
}
