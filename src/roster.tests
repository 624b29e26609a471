import ./fixtures { hidden_break, rare_breaks }

test "each line is one name, whatever its punctuation, and blank lines are skipped" {
  text = "\u{feff}Reid, Tom\r\n\r\n  JO   MCDONALD\r\n \u{200b}\n# 17; Zoe"
  expect parse(text).keys == Set.of(["reid, tom", "jo mcdonald", "# 17; zoe"])
}

test "a name that's listed twice is refused, however it's typed" {
  again = each("O'Neil", "o'neil", "O\u{2019}Neil\u{200b}")
  expect parse("Ann\n\nO'Neil\n{again}\n-") fails Mistake {
    line: 4,
    message: "'{again}' is already listed, on line 3",
  }
}

test "a line with no letter or digit is refused" {
  filler = each("-", "\"", ",", "#", "\u{3003}")
  expect parse("Ann\n {filler}\nBo") fails Mistake {
    line: 2,
    message: "expected a learner's name, but found '{filler}'",
  }
}

test "two names that an editor shows on two lines are never taken for one" {
  line_break = each(rare_breaks)
  expect parse("Bo\nAnn{line_break}\nLee") == parse("Bo\nAnn\nLee")
  expect parse("Bo\nAnn{line_break}Lee") fails Mistake { line: 2, message: hidden_break }
}
