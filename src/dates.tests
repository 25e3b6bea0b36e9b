fn span(text: Str) -> Text {
  period = read(text) else return "unreadable"
  "{period.first} {period.last}"
}

test "a day can be written in many ways" {
  text = each(
    "2020-03-05",
    "2020/3/5",
    "20200305",
    "05/03/2020",
    "5.3.2020",
    "5 de marzo del 2020",
    "05-MAR-2020",
    "March 5, 2020",
    "2020-03-05T23:59:00-06:00",
    "5/3/2020 9:30 p. m.",
  )
  expect span(text) == "2020-03-05 2020-03-05"
}

test "a year or a month stands for all of its days" {
  expect span("2020") == "2020-01-01 2020-12-31"
  expect span(each("2020-02", "02/2020", "febrero de 2020")) == "2020-02-01 2020-02-29"
  expect span("9999-12") == "9999-12-01 9999-12-31"
}

test "a short year could be in either century" {
  expect span("5/3/20") == "1920-03-05 2020-03-05"
  expect span("29/2/00") == "2000-02-29 2000-02-29"
}

test "what isn't a date isn't guessed" {
  text = each(
    "",
    "ayer",
    "31/02/2020",
    "03/25/2020",
    "2020-13",
    "43895",
    "2019-2020",
    "5/3",
    "10:30",
    "1/1/99999999999999999999",
    "5 ma 2020",
  )
  expect span(text) == "unreadable"
}

test "a label reads back as the same period" {
  text = each("1824", "2020-02", "2020-02-27")
  expect read(text)?.label() == text
}

test "any text is read without a panic" (text: Text) {
  _ = read(text)
  _ = latest_year(text)
}

type Year = Int where 1800 <= it <= 2099
type DayOfYear = Int where 0 <= it <= 364

const months =
  "enero febrero marzo abril mayo junio julio agosto septiembre octubre noviembre diciembre"

test "any day is read as itself, and lies within its month, its year and its short form" (
  year: Year,
  nth: DayOfYear,
) {
  date = (Date.of(year, 1, 1) else panic("it's a year")).plus_days(nth) else panic("it's a day")
  (month, day) = (date.month, date.day)
  name = months.words().get(month - 1) else panic("it's a month")
  for text in [
    "{date}",
    "{day}/{month}/{year}",
    "{day} de {name} de {year}",
    "{day}-{name[..3]}-{year}",
    "{year}{month.zero_pad(2)}{day.zero_pad(2)}",
    "{date} 23:59",
  ] {
    expect read(text) == Period { first: date, last: date }
  }

  for text in ["{year}", "{month}/{year}", "{name} {year}"] {
    expect read(text) is some(period)
      and period.first <= date <= period.last
      and period.first.year == period.last.year
  }

  if year >= 1900 {
    expect read("{day}/{month}/{(year % 100).zero_pad(2)}") is some(period)
      and period.first <= date <= period.last
  }
}

test "no date is read as itself if a sign makes it a bound" (year: Year) {
  date = each("{year}", "{year}-03", "5/3/{year}", "marzo de {year}", "{year}-03-05 10:00")
  sign = each("<", "<=", "≤", ">", ">=", "≥")
  for text in ["{sign}{date}", "{sign} {date}", "{date}{sign}"] { expect read(text) is none }
}

test "the latest year is found wherever it stands" (year: Year, other: Year) {
  for text in [
    "01/15/{year}",
    "15ene{year}",
    "{year}-13-45T10:00",
    "ca. {year}?",
    "{year}.5",
    "<={year}",
    "=<{year}",
    "≤ {year}",
    "<{year}-06",
    "<15/06/{year}",
    "<junio de {year}",
    "{year} (1799, 2100)",
  ] {
    expect latest_year(text) == read("{year}")
  }

  for text in ["<{year}", "< {year}", "<\u{a0}{year}", "<{year} aprox.", "1700 a <{year}"] {
    expect latest_year(text) == read("{year - 1}")
  }

  expect latest_year("{year}–{other}") == read("{max(year, other)}")
  for text in [
    ">{year}",
    "≥{year}",
    ">={year}, <{other}",
    "4{year}",
    "{year}13",
    "45306.{year}",
    "1/15/15",
  ] {
    expect latest_year(text) is none
  }
}
