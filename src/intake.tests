import unicode

test "no letter makes another query in another case" {
  // The later planes have no letters with a case.
  for code in 0..0x2_0000 {
    char = Char.of(u32(code)) else continue
    others = [unicode.upper_char(char), unicode.lower_char(char), unicode.title_char(char)]
    if others.all(other => other == char) and not unicode.is_lower(char) { continue }

    typed = "a{char}"
    key = query_key(typed)
    for other in others { expect query_key("a{other}") == key }
    expect query_key(unicode.upper(typed)) == key and query_key(unicode.lower(typed)) == key

    // A search that was saved with an older spelling has to be known again by its later pages.
    expect query_key(unicode.name_key(typed)) == key
  }
}
