// Showing how far a paper has got.
import icons { Icon }
import locale
import ../../src/papers { Summary }
import ../../src/rows { Stage }

table stage_name(stage: Stage) -> Str {
  :draft        => "Draft"
  :first_round  => "Round one"
  :second_round => "Round two"
  :finished     => "Finished"
  :withdrawn    => "Withdrawn"
}

table stage_purpose(stage: Stage) -> Str {
  :draft        => "Questions and panel"
  :first_round  => "Estimate alone"
  :second_round => "Compare and revise"
  else          => "The pass mark"
}

pub fn latest_event(paper: Summary) -> Text {
  event = match paper.stage {
    :draft => "Started"
    :first_round => "Round one opened"
    :second_round => "Round two opened"
    :finished => "Set"
    :withdrawn => "Withdrawn"
  }

  "{event} {locale.date_time(paper.since)}"
}

pub view StageBadge(stage: Stage) {
  <span
    class="badge"
    class.primary={stage is :first_round | :second_round}
    class.success={stage is :finished}
  >
    {stage_name(stage)}
  </span>
}

pub view Steps(current: Stage) {
  <ol class="steps" aria-label="Stages">
    for i, stage in Stage.all.filter(it => it != :withdrawn) key stage {
      <li class.passed={i < Int(current)} aria-current={if stage == current { "step" }}>
        <span class="step-mark">
          if i < Int(current) { <Icon name={icons.check}/> } else { "{i + 1}" }
        </span>
        <div><b>{stage_name(stage)}</b><small class="wide-only">{stage_purpose(stage)}</small></div>
      </li>
    }
  </ol>
}
