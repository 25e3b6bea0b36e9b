// Finds the one field that may make a heading of a row, which is called its subject. That's its
// only filled field, or else its town or its state field if the other one is empty.
import ./columns { Columns }
import ./marks

pub data Subject {
  text: Text,  // Of a state's name with other words, this is just the bare name.
  has_other_words: Bool,
  is_only_field: Bool,
  is_in_town_column: Bool,
  is_in_state_column: Bool,
}

// `bare_name` is the state's name in the subject, if that has other words.
pub fn find(row: [Text], layout: Columns, has_town: Bool, bare_name: Text?) -> Subject? {
  only = only_filled_column(row)
  column = try (only else town_or_state_column(row, layout, has_town))
  Subject {
    text: bare_name else row[column],
    has_other_words: bare_name is not none,
    is_only_field: only is not none,
    is_in_town_column: layout.position(:town) == column,
    is_in_state_column: layout.position(:state) == column,
  }
}

pub fn Subject.without_marks(self) -> Str { marks.without(@text) }

// Returns the subject of a row that has no town, with all of its words.
pub fn field_without_town(row: [Text], layout: Columns) -> Text? {
  if layout.field(row, :town) is not none { return none }
  if only_filled_column(row) is some(column) { row[column] } else { layout.field(row, :state) }
}

fn town_or_state_column(row: [Text], layout: Columns, has_town: Bool) -> Size? {
  has_state = layout.field(row, :state) is not none
  if has_town == has_state { return none }
  layout.position(if has_town { :town } else { :state }) else panic("a filled field has a column")
}

fn only_filled_column(row: [Text]) -> Size? {
  if row.count(text => not text.is_blank()) == 1 {
    row.find_where(text => not text.is_blank())
  } else {
    none
  }
}
