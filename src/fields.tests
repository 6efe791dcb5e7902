import ./fixtures { DrawnPlan, listed }

test "a number may have spaces around it, and commas between thousands" {
  expect parse_kbps("0") == 0 and parse_kbps(" 1500 ") == 1500 and parse_kbps("1,500") == 1500
  expect parse_kbps("4294967295") == 4_294_967_295
}

test "text that isn't a whole number in range is refused" {
  typed = each("", "-1", "1.5", "1,5", ",", "12k", "1 2", "4294967296", "99999999999999999999")
  expect parse_kbps(typed) fails Refused { .. }
}

test "a number's field accepts the value that it shows" (drawn: DrawnPlan, drawn_field: Field) {
  plan = drawn.plan()
  field: Field = match drawn_field {
    :meeting_name | :name_of_meeting_copy | :level_name(_) | :name_of_level_copy(_) => return
    :media(stream, detail, rate) =>
      :media(stream, listed(plan, stream, :detail, detail), listed(plan, stream, :rate, rate))
    :overhead(stream, rate) => :overhead(stream, listed(plan, stream, :rate, rate))
    else => drawn_field
  }

  var again = copy plan
  field.set(edit again, 0, field.value_in(plan, 0))
  expect again == plan
}
