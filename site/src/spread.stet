// A question's estimates, drawn as dots on a scale from 0 to 100.
import ../../src/report { Finding }

// Sizes are in pixels.
const dot_size = 11
const margin = 8

// Dots whose counts are closer than this could overlap on a narrow scale.
const least_gap = 4

pub view Spread(finding: Finding, has_labels: Bool = false) {
  live counts = finding.opinions.map(it => Int(it.count))
  live levels = stack_up(@counts)
  live axis = margin + dot_size * ((@levels.max() else 0) + 1)
  live middle = F64(finding.middle.units) / 10.0

  <svg
    class="spread"
    width="100%"
    height={@axis + if has_labels { 20 } else { 5 }}
    role="img"
    aria-label="Estimates: {@counts.map(it => "{it}").join(", ")}"
  >
    <line class="axis" x1="0" x2="100%" y1={@axis} y2={@axis}/>
    for tick in 0..101 by 25 {
      <line class="axis" x1="{tick}%" x2="{tick}%" y1={@axis} y2={@axis + 4}/>
      if has_labels { <text x="{tick}%" y={@axis + 17}>"{tick}"</text> }
    }
    <line class="range" x1="{finding.lowest}%" x2="{finding.highest}%" y1={@axis} y2={@axis}/>
    <line class="middle" x1="{@middle}%" x2="{@middle}%" y1="0" y2={@axis + 5}/>
    for i, opinion in finding.opinions key i {
      <circle
        class.mine={opinion.is_mine}
        cx="{opinion.count}%"
        cy={@axis - margin - dot_size * @levels[i]}
        r="5.5"
      />
    }
  </svg>
}

pub view Legend(has_mine: Bool) {
  <p class="legend muted">
    <span><i class="dot"></i>"A judge"</span>
    if has_mine { <span><i class="dot mine"></i>"You"</span> }
    <span><i class="bar"></i>"The middle estimate"</span>
  </p>
}

// Gives each dot the lowest level that has room for it. The counts go from low to high.
fn stack_up(counts: [Int]) -> List<Int> {
  var last_on_level = List<Int>(), levels = List<Int>()
  for count in counts {
    level = last_on_level.find_where(last => count - last >= least_gap) else last_on_level.size
    if level == last_on_level.size {
      last_on_level.push(count)
    } else {
      last_on_level[level] = count
    }

    levels.push(level)
  }

  levels
}

expect stack_up([10, 10, 12, 14, 50, 50]) == [0, 1, 2, 0, 0, 1]
