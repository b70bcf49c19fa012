test "reads the dial and decimal hours" {
  expect parse(each("4:30", "04:30", "4:30:00", "4:29:30", "4.5")) == 270
  expect parse(each("12:00", "0:00", "12", "0", "11:59:45", "11.999")) == 0
  expect parse(each("12:15", "0:15", "12.25")) == 15
}

test "refuses what isn't on a clock" {
  expect parse(each("", "13:00", "13", "-1", "4:60", "4:5", "4:", ":30", "4:30:60", "nan", "top"))
    is none
}

test "what's shown reads back" {
  for position in 0..720 { expect parse(show(position)) == position }
  expect show(5) == "12:05" and show(719) == "11:59" and show(60) == "1:00"
}

test "the gap wraps around at twelve" {
  expect gap(715, 5) == 10 and gap(5, 715) == 10
  expect gap(180, 540) == 360 and gap(200, 230) == 30
}
