test "no letter's case makes another machine, and nor does showing it" {
  set_time_limit(120s)
  for code in 0..0x1_e950 {
    character = Char.of(u32(code)) else continue
    if not unicode.is_upper(character) and not unicode.is_lower(character) { continue }
    name = "a{character}"
    for other in [unicode.upper(name), unicode.name_key(name), in_lower_case(name)] {
      expect key(other) == key(name)
    }

    expect in_lower_case(in_lower_case(name)) == in_lower_case(name)
  }
}

test "a name is shown without the spaces around it, and with its final sigma" {
  expect Spellings([]).of("\u{a0}ΚΟΠΤΟΡΆΠΤΗΣ\u{a0}") == "κοπτοράπτης"
}
