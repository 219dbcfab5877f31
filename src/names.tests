test "names that differ only in how they're written sound the same" {
  (a, b) = each(
    ("St. Mary's", "st marys"),
    ("Église", "E\u{301}GLISE"),
    ("Işık Camii", "ISIK CAMİİ"),
    ("Große Straße", "GROSSE-STRASSE"),
    ("Ward ५", "ward 5"),
    ("مَسْجِد", "مسجد"),
  )
  expect sound_of(a) == sound_of(b)
}

expect sound_of("School 1") != sound_of("School 2")
expect sound_of("काली") != sound_of("कुल")

expect parse_mention(" Clock Tower ") == Mention { name: "Clock Tower", qualifier: none }

expect parse_label("Clock Tower ( Old Town ) ")
  == Label { name: "Clock Tower", qualifier: "Old Town" }

expect parse_label("Clock Tower") fails :needs_qualifier

// Persian needs the zero-width non-joiner.
expect parse_mention("کتاب\u{200c}خانه").name == "کتاب\u{200c}خانه"

test "a name that can't be spoken, or that could pass for another part of a reply, is refused" {
  text = each("", "...", "a;b", "a\nb", "a [destroyed]", "a (b", "a ()", "a (b) c", "a (b (c))")
  expect parse_mention(text) fails :bad_name
}

test "a name that's only an apostrophe or a blank is refused, though Unicode calls it a letter" {
  expect parse_mention(each("\u{2bc}", "\u{640}", "\u{3164}")) fails :bad_name
}

test "a name that's too long is refused, and isn't cut short" {
  name = "é".repeat(80)
  qualifier = "é".repeat(60)
  expect parse_label("{name} ({qualifier})") == Label { name, qualifier }
  expect parse_label("{name}x ({qualifier})") fails :name_too_long
  expect parse_label("{name} ({qualifier}x)") fails :name_too_long
}
