// The candidates' scores as bars, with the mark drawn between those that fail and those that pass.
import locale
import ../../src/impact { Bar }

// A phone has room to label every fifth bar.
const label_step = 5

pub view ScoreChart(bars: List<Bar>, mark: Int, mark_name: Str) {
  live failing = bars.count(bar => bar.highest < mark)
  live tallest = bars.map(bar => bar.count).max() else 1
  live widest = bars.map(bar => bar.highest - bar.lowest + 1).max() else 1

  <figure class="stack score-chart">
    <h3>"The scores"</h3>
    <div class="plot" role="img" aria-label="Candidates by score: {bars.map(describe).join(", ")}">
      <span class="scale">{locale.number(@tallest)}</span>
      for i, bar in bars key i {
        <div class="slot" title={describe(bar)}>
          if bar.count > 0 {
            <div
              class="bar"
              class.passes={i >= @failing}
              style.height="{100.0 * F64(bar.count) / F64(@tallest)}%"
            ></div>
          }
          if i == @failing {
            <div class="mark-line" class.is-late={2 * i > bars.size}><b>"Mark {mark}"</b></div>
          }
          if (i - @failing) % label_step == 0 { <span class="tick">{scores_in(bar)}</span> }
        </div>
      }
    </div>
    <figcaption class="muted">
      "Those to the right of the line reach the {mark_name}. Each bar counts the candidates "
      if @widest == 1 { "with one score." } else { "in a band of up to {@widest} scores." }
    </figcaption>
  </figure>
}

fn scores_in(bar: Bar) -> Text {
  if bar.lowest == bar.highest { "{bar.lowest}" } else { "{bar.lowest}–{bar.highest}" }
}

fn describe(bar: Bar) -> Text { "{bar.count} scored {scores_in(bar)}" }
