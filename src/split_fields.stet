// Guesses whether a row that has more fields than the header has had one of them split in two.
import ./columns { Columns }
import ./states
import ./words

// Returns whether a separator inside a field has probably moved the others out of their columns.
// Empty extra fields may only be trailing separators, unless the state or the date is missing, or a
// state seems cut off from its town.
pub fn has_split_field(row: [Text], layout: Columns) -> Bool {
  claim if result { row.size > layout.header.size }

  width = layout.header.size
  if row.size <= width { return false }
  if row[width..].any(text => not text.is_blank()) { return true }
  if layout.lacks(row, :state) or layout.lacks(row, :date) { return true }
  next = (layout.position(:town) else panic("every table has a town column")) + 1
  layout.position(:state) != next and seems_cut_from_town(row[next])
}

// Half a state only counts if it's written as it would be after a town, since "Sí" begins Sinaloa.
fn seems_cut_from_town(field: Str) -> Bool {
  written = words.split(field)
  states.roughly_named(written) is not none
    or ((field.starts_with(" ") or field.ends_with(".")) and states.is_cut_short(written))
}
