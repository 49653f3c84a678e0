// The combined reading delay and its margin, as they stood after each round that counts.
import ../rules/axes { Axis }
import ../rules/filings { Filing }
import ../rules/findings
import ../rules/verdicts { Delay }

data Stage { key round: Int, reading: Delay }

fn stages_of(rounds: [List<Filing>]) -> List<Stage> {
  var stages = List<Stage>()
  for at, round in rounds {
    if verdicts.counts(round) and verdicts.combine(rounds[..at + 1]) is some(so_far) {
      stages.push(Stage { round: at + 1, reading: so_far.reading })
    }
  }

  stages
}

fn ends(delay: Delay) -> List<Int> { [delay.ms - delay.margin_ms, delay.ms + delay.margin_ms] }

fn place(axis: Axis, ms: Int) -> Text { axis.percent(ms).to_fixed(1) }

pub view Trend(rounds: List<List<Filing>>) {
  stages = stages_of(rounds)
  axis = axes.spanning(stages.flat_map(stage => ends(stage.reading)) + [0]) else return
  zero = place(axis, 0)

  <figure class="trend">
    <figcaption class="eyebrow">"The reading delay so far"</figcaption>
    for stage in stages {
      span = ends(stage.reading)
      <p class="stage">"After round {stage.round} " <b>{findings.with_margin(stage.reading)}</b></p>
      <svg height="44" role="img" aria-label={findings.confidence(stage.reading)}>
        <line
          class="reach"
          x1="{place(axis, span[0])}%"
          x2="{place(axis, span[1])}%"
          y1="22"
          y2="22"
        />
        <line class="zero" x1="{zero}%" x2="{zero}%" y2="44"/>
        <circle cx="{place(axis, stage.reading.ms)}%" cy="22" r="4"/>
      </svg>
    }
    <svg height="20" aria-hidden="true"><text x="{zero}%" y="15">"0"</text></svg>
  </figure>
  <p class="note">
    "Each dot is the delay from the rounds that counted until then, and the gold bar is its margin. "
    "The rank is provisional while the bar reaches the line at zero."
  </p>
}
