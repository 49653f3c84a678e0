// The personnel file: the certificates that the saved rounds make up, and how to add to them.
import ./cabinet
import ./old_name
import ./rules/amendments { Amendment }
import ./rules/careers { Inspection }
import ./rules/filings { Filing }
import ./rules/overtime { Entry, Obstacle }

live rounds = old_name.fill_in(cabinet.rounds())
live by_id = overtime.collate(@rounds)

// The newest comes first.
pub live entries = @by_id.values().sorted_by(entry => entry.inspection.finished_at).reversed()

pub live certificates = @entries.filter_map(entry => entry.certificate())

live may_have_rounds =
  not @entries.is_empty() or cabinet.unreadable_count > 0 or cabinet.is_unavailable

pub live is_empty = not old_name.is_stored and not @may_have_rounds

pub fn find(id: Str) -> Entry? { @by_id.get(id) }

pub fn obstacle_to_overtime(id: Str) -> Obstacle? { overtime.obstacle(find(id)) }

pub fn name_on(id: Str) -> Text? { @rounds.get(id)?.bearer() }

// Returns false if the certificate has been shredded.
pub fn rename(id: Str, to: Str) -> Bool { cabinet.amend(id, Amendment { name: to }) }

// A finished round's id, the entry that it's now part of, and why it isn't the overtime that it
// began as.
pub data Kept { round_id: Text, entry: Entry, obstacle: Obstacle? }

pub fn keep(take inspection: Inspection, overtime_on: Text?) -> Kept {
  obstacle = if overtime_on is some(id) { obstacle_to_overtime(id) } else { none }
  joined = if obstacle is none { overtime_on } else { none }

  // Overtime that joins its certificate gets a name too, in case it's left with none to join.
  inspection.inherit_name(if overtime_on is some(id) { name_on(id) } else { none }, @certificates)
  inspection.posting = joined.map(certificate => overtime.next_posting(@rounds, certificate))
  id = cabinet.add(inspection)
  entry = find(joined else id) else panic("a round is kept in a new entry, or one that's on file")
  Kept { round_id: id, entry, obstacle }
}

pub fn amend(id: Str, filings: [Filing]) { _ = cabinet.amend(id, Amendment { filings }) }
