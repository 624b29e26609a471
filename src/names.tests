// The claims about learners use `key` to say who is who, so only these tests judge it.

fn chars_where(is_wanted: fn(Char) -> Bool) -> List<Char> {
  var found = List<Char>()
  for code in 0..=0x10ffff {
    if Char.of(u32(code)) is some(char) and is_wanted(char) { found.push(char) }
  }

  found
}

test "no invisible character changes a name, wherever it is" {
  name = "Zoe\u{308} Hart"
  for char in chars_where(char => unicode.is_default_ignorable(char)) {
    for at in [0, 1, 3, 5, 6, name.size] {
      expect key("{name[..at]}{char}{name[at..]}") == key(name)
    }

    expect key("{char} {name} {char}") == key(name)
    expect split("rain;{char}") == ["rain"]
  }
}

test "no letter's capital changes a name, in any alphabet" {
  for char in chars_where(char => unicode.is_upper(char) or unicode.is_lower(char)) {
    name = "A{char}n{char}"
    for retyped in [unicode.upper(name), unicode.lower(name), unicode.lower_simple(name)] {
      expect key(retyped) == key(name)
      expect key(unicode.nfd(retyped)) == key(name)
    }
  }
}

test "curly apostrophes, other hyphens and an en dash match the plain ones" {
  apostrophe = each("'", "\u{2018}", "\u{2019}", "\u{2bc}")
  hyphen = each("-", "\u{2010}", "\u{2011}", "\u{2013}")
  expect key("Ann O{apostrophe}Neil{hyphen}Hart") == key("Ann O'Neil-Hart")
}

test "an acute accent, a backtick, an em dash and a minus sign don't match the plain marks" {
  (plain, other) = each(("'", "\u{b4}"), ("'", "`"), ("-", "\u{2014}"), ("-", "\u{2212}"))
  expect key("D{other}Arcy") != key("D{plain}Arcy")
}

test "a sharp s matches ss" { expect key("Anna Wei\u{df}") == key("Anna Weiss") }

test "names that read differently stay apart" {
  spellings: List<Text> = [
    "Zoe",
    "Zo\u{eb}",
    "Zo\u{117}",
    "Zo e",
    "Zo-e",
    "Zo'e",
    "Zoe 1",
    "Zoe 2",
    "Zoi",
    "Zo\u{ed}",
    "\u{674e}",
    "\u{738b}",
  ]
  expect Set.of(spellings.map(name => key(name))).size == spellings.size
}
