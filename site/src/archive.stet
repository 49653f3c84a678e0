// The personnel file: the certificates that the saved rounds make up, and how to add to them.
import ./cabinet
import ./old_name
import ./rules/amendments { Amendment }
import ./rules/certificates { Certificate }
import ./rules/filings { Filing }
import ./rules/overtime { Obstacle }
import ./rules/saved_rounds { SavedRound }

live rounds = old_name.fill_in(cabinet.rounds())
live by_id = overtime.collate(@rounds)

// The newest comes first.
pub live certificates =
  @by_id.values().sorted_by(certificate => certificate.first_round.finished_at).reversed()

pub live named_verdicts = @certificates.filter_map(certificate => certificate.named_verdict())

live may_have_rounds =
  not @certificates.is_empty() or cabinet.unreadable_count > 0 or cabinet.is_unavailable

pub live is_empty = not old_name.is_stored and not @may_have_rounds

pub fn find(id: Str) -> Certificate? { @by_id.get(id) }

pub fn obstacle_to_overtime(id: Str) -> Obstacle? { overtime.obstacle(find(id)) }

pub fn name_on(id: Str) -> Text? { @rounds.get(id)?.bearer() }

// Returns false if the certificate has been shredded.
pub fn rename(id: Str, to: Str) -> Bool { cabinet.amend(id, Amendment { name: to }) }

// A finished round's id, the certificate that it's now part of, and why it isn't the overtime that
// it began as.
pub data Kept { round_id: Text, certificate: Certificate, obstacle: Obstacle? }

pub fn keep(take round: SavedRound, overtime_on: Text?) -> Kept {
  obstacle = if overtime_on is some(id) { obstacle_to_overtime(id) } else { none }
  joined = if obstacle is none { overtime_on } else { none }

  // Overtime that joins its certificate gets a name too, in case it's left with none to join.
  round.inherit_name(if overtime_on is some(id) { name_on(id) } else { none }, @named_verdicts)
  round.posting = joined.map(id => overtime.next_posting(@rounds, id))
  round_id = cabinet.add(round)
  certificate = find(joined else round_id) else panic("every saved round is on a certificate")
  Kept { round_id, certificate, obstacle }
}

pub fn amend(id: Str, filings: [Filing]) { _ = cabinet.amend(id, Amendment { filings }) }
