// A line of the personnel file, and what its rounds come to.
import ./careers { NamedVerdict }
import ./filings { Filing }
import ./saved_rounds { SavedRound }
import ./signs { Rule }
import ./verdicts { Outcome, Verdict }

const most_rounds = 5

// It has the id, the name and the date of its first round, and any later ones are overtime. One
// that has no verdict is shown as a notice.
pub data Certificate { id: Text, first_round: SavedRound, later_rounds: List<List<Filing>> = [] }

pub fn Certificate.rounds(self) -> List<List<Filing>> { [@first_round.filings] + @later_rounds }

pub fn Certificate.answers(self) -> List<Filing> {
  // Balanced rounds make a balanced certificate, however many there are.
  claim every rule: Rule {
    if @rounds().all(round => is_balanced(round, rule)) { is_balanced(result, rule) }
  }

  @rounds().flat_map(round => round)
}

spec fn is_balanced(answers: [Filing], rule: Rule) -> Bool {
  answers.count(filing => filing.trial.is_kind(rule, :helpful))
    == answers.count(filing => filing.trial.is_kind(rule, :misleading))
}

pub fn Certificate.round_count(self) -> Int { 1 + @later_rounds.size }

pub fn Certificate.amend_last_round(edit self, filings: [Filing]) {
  claim @rounds() == old @rounds()[..old @later_rounds.size] + [filings]

  if @later_rounds.is_empty() {
    @first_round.filings = filings
  } else {
    @later_rounds[@later_rounds.size - 1] = filings
  }
}

pub fn Certificate.has_room(self) -> Bool { @round_count() < most_rounds }

pub fn Certificate.verdict(self) -> Verdict? {
  // Overtime never takes a verdict away.
  claim if verdicts.counts(@first_round.filings) { result is not none }

  verdicts.combine(@rounds())
}

pub fn Certificate.outcome(self) -> Outcome {
  if @verdict() is some(verdict) { return :verdict(verdict) }

  // Every round is void. A notice offers no overtime, so the reason to give is its first round's.
  verdicts.assess(@first_round.filings)
}

pub fn Certificate.named_verdict(self) -> NamedVerdict? {
  NamedVerdict { name: @first_round.bearer(), verdict: try @verdict() }
}
