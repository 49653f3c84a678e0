// The statistics. Answers are put in groups of like with like, and every group has the same weight.
// A plain average wouldn't do: mistakes thin out the hardest groups, so one delay would leak into
// the other.
import ./filings { Filing }
import ./rota { Transition }
import ./signs { Rule, Wording }

pub data Group { rule: Rule, wording: Wording, transition: Transition }

// The times of one group's answers, in milliseconds.
pub data Sample { group: Group, times: List<F64> }

pub const groups: List<Group> = Rule.all.flat_map(rule => {
  Wording.all.flat_map(wording => [
    Group { rule, wording, transition: :same_rule },
    Group { rule, wording, transition: :new_rule },
  ])
})

pub fn group_of(filing: Filing) -> Group {
  Group { rule: filing.trial.rule, wording: filing.trial.wording(), transition: filing.transition }
}

pub fn Group.has(self, filing: Filing) -> Bool {
  filing.trial.is_kind(@rule, @wording) and filing.transition == @transition
}

// An answer belongs to the group that describes it, and to no other.
pub proof fn has_just_its_own(group: Group, filing: Filing) {
  spec own = Group {
    rule: filing.trial.rule,
    wording: filing.trial.wording(),
    transition: filing.transition,
  }

  claim group.has(filing) == (group == own)
}

// Every mix is listed once, so none is left out of an average or given double weight.
pub proof fn lists_each_group_once(group: Group) {
  claim groups.has(group) == (group.transition != :warm_up)
  claim groups.size == 18
}

pub fn gather(filings: [Filing]) -> List<Sample> {
  claim result.size == groups.size
  claim every at, sample in result {
    sample.group == groups[at]
      and sample.times.size == filings.count(filing => groups[at].has(filing))
  }

  groups.map(group => {
    Sample {
      group,
      times: filings.filter(filing => group.has(filing)).map(filing => F64(filing.ms)),
    }
  })
}

// The average of the chosen groups' own averages.
pub fn average_ms(samples: [Sample], is_chosen: fn(Group) -> Bool) -> Int {
  whole(mean(samples.filter(sample => is_chosen(sample.group)).map(sample => mean(sample.times))))
}

// Twice the standard error of the difference between two halves of the compared groups. Chance
// alone moves that difference further in about one session out of twenty.
pub fn margin_ms(rounds: [List<Sample>], is_compared: fn(Group) -> Bool) -> Int {
  squared_errors = rounds.flat_map(round => {
    round.filter(sample => is_compared(sample.group)).map(sample => squared_error(sample, round))
  })

  weight = 2.0 / F64(squared_errors.size)
  whole(2.0 * weight * squared_errors.sum().sqrt())
}

fn squared_error(sample: Sample, round: [Sample]) -> F64 {
  // A lone answer has no spread of its own, so it borrows that of all its round's groups.
  variance = pooled_variance(if sample.times.size == 1 { round } else { [sample] })
  variance / F64(sample.times.size)
}

// How much the times vary inside their groups, which neither reading nor switching explains.
fn pooled_variance(samples: [Sample]) -> F64 {
  squares = samples.sum(sample => {
    center = mean(sample.times)
    sample.times.sum(time => (time - center) * (time - center))
  })

  squares / F64(samples.sum(sample => sample.times.size - 1))
}

fn mean(numbers: [F64]) -> F64 {
  require not numbers.is_empty()

  numbers.sum() / F64(numbers.size)
}

pub fn whole(ms: F64) -> Int {
  // Thirds aren't exact in an F64, so a true half could fall just short and be rounded down.
  settled = (ms * 1e9).round() / 1e9
  settled.round().to_int() else panic("valid times are a few seconds at most")
}
