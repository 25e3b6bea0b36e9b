// Dates as people write them. Many name just a year or a month, so each is read as the period that
// it may stand for.
import time { Date }
import unicode
import ./words

pub data Period { first: Date, last: Date } where first <= last

// Returns the date as exactly as it's known: 2020, 2020-02 or 2020-02-27.
pub fn Period.label(self) -> Text {
  day = "{@first}"
  if @first == @last { day } else if @first.month == @last.month { day[..7] } else { day[..4] }
}

pub fn Period.covers(self, other: Period) -> Bool { @first <= other.first and other.last <= @last }

type Part = number(value: Int, digits: Size) | month(Int)

const month_names = [
  "enero january",
  "febrero february",
  "marzo march",
  "abril april",
  "mayo",
  "junio june",
  "julio july",
  "agosto august",
  "septiembre setiembre september",
  "octubre october",
  "noviembre november",
  "diciembre december",
]

fn read_part(word: Str) -> Part? {
  if word.to_int() is some(value) { return :number(value, word.size) }
  if word.size < 3 { return none }
  at = try month_names.find_where(names => names.words().any(name => name.starts_with(word)))
  :month(at + 1)
}

// Drops a time of day, from "2020-03-05T10:00" or "5/3/2020 10:00 a. m.".
fn without_time(text: Str) -> Str {
  colon = text.find(':') else return text
  start = text.bytes[..colon].find_last_where(byte => byte is ' ' | 'T') else return text
  text[..start]
}

// Reads a day, a month or a year. Unless the year comes first, the day comes before the month.
// A bound, such as "<2021", is none of those.
pub fn read(text: Str) -> Period? {
  if text.chars.any(char => char is '<' | '>' | '≤' | '≥') { return none }

  var parts = List<Part>()
  for word in words.split(without_time(text)) {
    if word.text is not "de" | "del" { parts.push(try read_part(word.text)) }
  }

  match parts {
    [:number(year, 4)] => whole_year(year)
    [:number(packed, 8)] => one_day(packed / 10_000, packed / 100 % 100, packed % 100)
    [:number(year, 4), month] | [month, :number(year, 4)] => whole_month(year, month_number(month))
    [:number(year, 4), month, :number(day, _)] => one_day(year, month_number(month), day)
    [:number(day, _), month, :number(year, 4)] => one_day(year, month_number(month), day)
    [:month(month), :number(day, _), :number(year, 4)] => one_day(year, month, day)

    // A year of two digits could be in either century.
    [:number(day, _), month, :number(year, 2)] if 0 <= year <= 99 => {
      last = try Date.of(2000 + year, month_number(month), day)
      Period { first: Date.of(1900 + year, month_number(month), day) else last, last }
    }
    else => none
  }
}

// Like `read`, but the year has to be certain, which one of two digits isn't.
pub fn read_with_century(text: Str) -> Period? {
  period = try read(text)
  if period.first.year == period.last.year { period } else { none }
}

// Returns the latest year that's named in a date that can't be read, such as "2015-2016". A lower
// bound has none, and "<2020" ends in 2019.
pub fn latest_year(text: Str) -> Period? {
  if text.chars.any(char => char is '>' | '≥') { return none }

  // The end of a spreadsheet's 45306.1875 is a time of day.
  if text.replace(",", ".").to_float() is some(number) and number >= 10_000.0 { return none }

  var years = List<Int>(), end = 0
  for run in text.bytes.chunks_by(byte => byte.is_digit()) {
    start = end
    end += run.size
    if run.size == 4 and run.to_int() is some(year) and 1800 <= year <= 2099 {
      years.push(if is_left_out(text[..start], text[end..]) { year - 1 } else { year })
    }
  }

  whole_year(try years.max())
}

// Takes what's on each side of a year. "<2020" leaves all of it out, but "<2020-06" doesn't.
fn is_left_out(before: Str, after: Str) -> Bool {
  sign = unicode.trim(before)
  sign.ends_with("<")
    and not sign.ends_with("=<")
    and not (words.split(after).first() is some(next) and read_part(next.text) is not none)
}

fn month_number(part: Part) -> Int {
  match part {
    :number(value, _) | :month(value) => value
  }
}

fn one_day(year: Int, month: Int, day: Int) -> Period? {
  date = try Date.of(year, month, day)
  Period { first: date, last: date }
}

fn whole_year(year: Int) -> Period? {
  Period { first: try Date.of(year, 1, 1), last: try Date.of(year, 12, 31) }
}

fn whole_month(year: Int, month: Int) -> Period? {
  first = try Date.of(year, month, 1)
  Period { first, last: first.with_day(31) }
}
