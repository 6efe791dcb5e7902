import extra/tui

test "a name is one to ten columns wide, however many bytes or characters that takes" {
  fitting = each("x", "1080p60HDR", "高清高清高", "e\u{301}".repeat(10), "👍🏽".repeat(5))
  expect flaw_in_name(fitting) is none
  expect flaw_in_name(each("1080p60 HDR", "高清高清高x")) == :too_wide
}

test "a name with nothing to see is blank" {
  expect flaw_in_name(each("", "   ", "\u{3000}", "\u{200b}", " \u{200b} ", "\u{301}")) == :blank
}

test "a name has no control character" {
  expect flaw_in_name("a" + each("\t", "\n", "\x1b", "\x7f", "\u{85}", "\u{202e}") + "b")
    == :control
}

test "a name's columns are counted as the screen counts them" (name: Text) {
  if flaw_in_name(name) is none { expect 1 <= tui.display_width(name) <= max_name_columns }
}
