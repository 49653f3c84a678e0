// The averaged answers as dots on one scale of time, sorted first by word and then by transition.
import ../rules/axes { Axis }
import ../rules/filings { Filing }
import ../rules/findings
import ../rules/rota { Transition }
import ../rules/signs { Wording }
import ../rules/verdicts { Verdict }

data Strip { key label: Text, average_ms: Int, times: List<Int> }

pub view Evidence(rounds: List<List<Filing>>, verdict: Verdict) {
  timed = verdicts.timed_by_round(rounds).flat_map(round => round)
  axis = axes.spanning(timed.map(filing => filing.ms)) else return
  by_word: List<Strip> = [
    worded(timed, :helpful, verdict.helpful_ms),
    worded(timed, :meaningless, verdict.meaningless_ms),
    worded(timed, :misleading, verdict.misleading_ms),
  ]
  by_transition: List<Strip> = [
    following(timed, :same_rule, verdict.same_rule_ms),
    following(timed, :new_rule, verdict.new_rule_ms),
  ]

  <section class="paper">
    <h2>"The evidence"</h2>
    <p class="note">
      "Each dot is one of the {timed.size} answers whose times count, and each bar is an average. "
      "The gold band is the delay."
    </p>
    <Plot
      class="by-word"
      title="What the words did"
      delay_ms={verdict.reading.ms}
      strips={by_word}
      axis={axis}
    />
    <Plot
      class="by-transition"
      title="What the supervisor did"
      delay_ms={verdict.switching.ms}
      strips={by_transition}
      axis={axis}
    />
    <p class="note">
      "An average gives equal weight to every mix of rule, word and switch in each round that "
      "counts, however many of its answers were valid. That keeps one delay out of the other."
    </p>
  </section>
}

fn worded(timed: [Filing], wording: Wording, average_ms: Int) -> Strip {
  chosen = timed.filter(filing => filing.trial.wording() == wording)
  Strip { label: wording.label, average_ms, times: chosen.map(filing => filing.ms) }
}

fn following(timed: [Filing], transition: Transition, average_ms: Int) -> Strip {
  chosen = timed.filter(filing => filing.transition == transition)
  Strip { label: transition.label, average_ms, times: chosen.map(filing => filing.ms) }
}

// The delay lies between the first strip's average and the last's.
view Plot(title: Str, delay_ms: Int, strips: List<Strip>, axis: Axis, ...figure) {
  from = axis.percent(strips[0].average_ms)
  to = axis.percent(strips[strips.size - 1].average_ms)

  <figure ...>
    <figcaption>
      <span class="eyebrow">{title}</span><b>{findings.signed_ms(delay_ms)}</b>
    </figcaption>
    for strip in strips {
      average = axis.percent(strip.average_ms).to_fixed(1)
      <p class="strip">"{strip.label} " <b>"{strip.average_ms} ms"</b></p>
      <svg height="48" role="img" aria-label="{strip.label}: {strip.times.size} answers">
        for tick in axis.ticks() {
          <line class="grid" x1="{axis.percent(tick)}%" x2="{axis.percent(tick)}%" y2="48"/>
        }
        <rect
          x="{min(from, to).to_fixed(1)}%"
          width="{(to - from).abs().to_fixed(1)}%"
          height="48"
        />

        // The dots are staggered, so that equal times don't hide each other.
        for at, ms in strip.times key at {
          <circle cx="{axis.percent(ms).to_fixed(1)}%" cy={12 + at * 7 % 25} r="4"/>
        }
        <line class="average" x1="{average}%" x2="{average}%" y1="5" y2="43"/>
      </svg>
    }
    <p class="unit">"Milliseconds"</p>
    <svg height="22" aria-hidden="true">
      for tick in axis.ticks() { <text x="{axis.percent(tick)}%" y="16">"{tick}"</text> }
    </svg>
  </figure>
}
