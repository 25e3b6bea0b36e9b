// Works out when a row is from, by its own date field and the date of --as-of.
import time { Date }
import ./dates { Period }

pub type RowDate = undated | during(Period) | unreadable

pub data RowDates {
  date: RowDate,      // The date that the row counts as being from.
  latest_day: Date?,  // The last day that its own field allows, even if `date` is the table's.
}

pub fn RowDates.new(field: Text?, as_of: Period?) -> RowDates {
  text = field else {
    date: RowDate = if as_of is some(given) { :during(given) } else { :undated }
    return RowDates { date, latest_day: none }
  }

  own = dates.read(text)
  given = as_of else {
    // A date that can't be read needs no limit here, as it lets no place with a founding date win.
    date: RowDate = if own is some(days) { :during(days) } else { :unreadable }
    return RowDates { date, latest_day: own?.last }
  }

  RowDates {
    date: :during(if own is some(days) and given.covers(days) { days } else { given }),
    latest_day: (own else dates.latest_year(text))?.last,
  }
}
