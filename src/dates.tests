fn span(text: Str) -> Text {
  period = read(text) else return "unreadable"
  "{period.first} {period.last}"
}

test "a day can be written in many ways" {
  text = each(
    "2020-03-05",
    "2020/3/5",
    "20200305",
    "05/03/2020",
    "5.3.2020",
    "5 de marzo del 2020",
    "05-MAR-2020",
    "March 5, 2020",
    "2020-03-05T23:59:00-06:00",
    "5/3/2020 9:30 p. m.",
  )
  expect span(text) == "2020-03-05 2020-03-05"
}

test "a year or a month stands for all of its days" {
  expect span("2020") == "2020-01-01 2020-12-31"
  expect span(each("2020-02", "02/2020", "febrero de 2020")) == "2020-02-01 2020-02-29"
  expect span("9999-12") == "9999-12-01 9999-12-31"
}

test "a short year could be in either century" {
  expect span("5/3/20") == "1920-03-05 2020-03-05"
  expect span("29/2/00") == "2000-02-29 2000-02-29"
}

test "what isn't a date isn't guessed" {
  text = each(
    "",
    "ayer",
    "31/02/2020",
    "03/25/2020",
    "2020-13",
    "43895",
    "2019-2020",
    "5/3",
    "10:30",
    "1/1/99999999999999999999",
    "5 ma 2020",
  )
  expect span(text) == "unreadable"
}

test "a label reads back as the same period" {
  text = each("1824", "2020-02", "2020-02-27")
  expect read(text)?.label() == text
}

test "any text is read without a panic" (text: Text) { _ = read(text) }
