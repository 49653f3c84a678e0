// The paper that the Ministry issues: a certificate, or a notice that there won't be one.
import locale
import ../archive
import ../rules/certificates { Certificate }
import ../rules/filings { count_right }
import ../rules/findings
import ../rules/verdicts { Delay, Outcome, Verdict }

pub view CertificatePaper(certificate: Certificate, outcome: Outcome) {
  answers = certificate.answers()
  refiled = answers.count(filing => filing.is_refiled())

  <article class="certificate">
    <p class="eyebrow">
      "Ministry of Signs · "
      <span class="date">{locale.moment_date(certificate.first_round.finished_at)}</span>
    </p>
    match outcome {
      :verdict(verdict) => <Award
        id={certificate.id}
        verdict={verdict}
        worked={certificate.round_count()}
      />
      :too_few(valid) => <Refusal reason={findings.why_too_few(valid)}/>
      :none_in(group) => <Refusal reason={findings.why_none_in(group)}/>
    }
    <footer>
      <p class="score">
        <b>"{count_right(answers)} of {answers.size}"</b>
        <span>
          "filed correctly" if refiled > 0 { ", {refiled} of them refiled" }
        </span>
      </p>
      <Seal/>
      <p><i>"H. Pilcrow"</i><span>"Supervisor, unread"</span></p>
    </footer>
  </article>
}

view Award(id: Str, verdict: Verdict, worked: Int) {
  <h1 tabindex="-1" autofocus>"Certificate of Involuntary Reading"</h1>
  <Bearer id={id}/>
  <p class="award">
    "holds the rank of "
    <strong>{findings.rank_title(verdict.reading)}</strong>
    <i>{findings.citation(verdict.reading)}</i>
  </p>
  <Delays reading={verdict.reading} switching={verdict.switching}/>
  if findings.rounds_that_count(verdict, worked) is some(words) {
    <p class="counted">"With overtime, {words}."</p>
  }
}

view Bearer(id: Str) {
  // If another tab shreds this certificate, it can still be signed for printing, but isn't saved
  // again.
  var unsaved_name = ""
  live name = archive.name_on(id) else @unsaved_name

  fn sign(typed: Str) {
    if not archive.rename(id, typed) { @unsaved_name = typed }
  }

  // It's a textarea so that a long name wraps, but a name has no line breaks of its own.
  <label class="bearer" data-name={@name}>
    "This is to certify that Inspector"
    <textarea
      aria-label="Your name"
      placeholder="Your name here"
      maxlength="32"
      rows="1"
      spellcheck="false"
      value={@name}
      on.keydown={if event.key == "Enter" { event.prevent_default() }}
      on.input={sign(value.replace("\n", " "))}
    ></textarea>
  </label>
}

pub view Delays(reading: Delay, switching: Delay) {
  <dl class="delays">
    <Figure title="Reading delay" meaning="Misleading signs against helpful ones" delay={reading}/>
    <Figure
      title="Switching delay"
      meaning="A new rule against the same rule again"
      delay={switching}
    />
  </dl>
}

view Figure(title: Str, meaning: Str, delay: Delay) {
  <div>
    <dt class="eyebrow">{title}</dt>
    <dd class="delay">{findings.signed_ms(delay.ms)}</dd>
    <dd>{meaning}</dd>
    <dd class="margin">{findings.confidence(delay)}</dd>
  </div>
}

view Refusal(reason: Str) {
  <h1 tabindex="-1" autofocus>"Notice of Insufficient Evidence"</h1>
  <p class="no-verdict">"No verdict"</p>
  <p class="reason">{reason}</p>
  <p><i>"The Ministry does not guess. Watch the rule, keep an even pace, and apply again."</i></p>
}

view Seal() {
  <svg class="seal" viewBox="-50 -50 100 100" aria-hidden="true">
    for degrees in 0..90 by 10 {
      <rect x="-35" y="-35" width="70" height="70" transform="rotate({degrees})"/>
    }
    <circle r="39" stroke-width="1" stroke-dasharray="1 2"/>
    <circle r="29" stroke-width="4"/>
    <text y="14">"A"</text>
    <path d="M-20 -20 L20 20" stroke-width="4"/>
  </svg>
}
