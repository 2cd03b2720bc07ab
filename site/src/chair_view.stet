// What the chair sees while a round is open.
import locale
import widgets/dialog
import ../../src/panel
import ../../src/papers { Summary }
import ../../src/questions { Question }
import ../../src/rounds
import ./naming { Judge }
import ./panel_card { PanelCard }
import ./parts { Banner, Profile, QuestionHeading }

pub view FirstRoundProgress(paper: Summary, listed: List<Question>, judges: List<Judge>) {
  live finished = judges.count(judge => judge.estimated == listed.size)

  action close() {
    skip if running

    // The screen may be behind, and the close is checked against what's missing at this moment.
    seated = await Server.panel.list(paper.id)
    addresses = await Server.panel.addresses(paper.id)
    unfinished =
      naming.with_addresses(seated, addresses).filter(judge => judge.estimated < listed.size)
    gaps = Map.of(unfinished, judge => (judge.id, listed.size - judge.estimated))
    var detail = "The judges will see the spread, and may revise each estimate once. You can't reopen round one."
    if not unfinished.is_empty() {
      missing = gaps.values().sum().with_noun("estimate", "estimates")
      names = locale.list(unfinished.map(judge => judge.label))
      detail += " This leaves out {missing} that {names} can't give later."
    }

    if await dialog.confirm("Close round one?", detail: detail, accept: "Close the round") {
      await Server.rounds.close_first(paper.id, gaps)
    }
  }

  action withdraw() {
    skip if running

    detail = "This ends the round for good, and its estimates will never be shown. You can then copy the paper to a new draft, and correct it there."
    if await dialog.confirm(
      "Withdraw this paper?",
      detail: detail,
      accept: "Withdraw it",
      is_destructive: true,
    ) {
      await Server.rounds.withdraw(paper.id)
    }
  }

  <Banner
    title="Judges finished: {@finished} of {judges.size}"
    detail="The estimates are hidden, from you too, until you close the round."
  >
    <button class="ghost" on.click={withdraw()}>"Withdraw"</button>
    <button class="primary" on.click={close()}>"Close round one"</button>
  </Banner>
  <div class="with-sidebar sidebar-first">
    <div class="stack">
      <Profile text={paper.details.profile}/>
      <ul class="list">
        for question in listed {
          <li><QuestionHeading number={question.number} wording={question.wording}/></li>
        }
      </ul>
    </div>
    <PanelCard paper={paper} judges={judges}/>
  </div>
}

pub view SecondRoundProgress(paper: Summary, judges: List<Judge>) {
  live awaited = judges.filter(judge => not judge.is_done).map(judge => judge.label)
  live waiting = if @awaited.is_empty() {
    ""
  } else {
    "Still waiting for {locale.list(@awaited)}. "
  }

  action close() {
    skip if running

    detail =
      "{@waiting}Any estimate that hasn't been revised will stand, and the pass mark will be final."
    if await dialog.confirm("Close round two?", detail: detail, accept: "Set the pass mark") {
      await Server.rounds.close_second(paper.id)
    }
  }

  // This names judges, so it isn't printed with the report.
  <div class="screen-only">
    <Banner
      title="Judges finished: {judges.size - @awaited.size} of {judges.size}"
      detail="{@waiting}Revisions are hidden until you close the round, so what's below is from round one."
    >
      <button class="primary" on.click={close()}>"Close round two"</button>
    </Banner>
  </div>
}
