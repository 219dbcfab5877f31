import random

test "names that differ only in how they're written sound the same" {
  (a, b) = each(
    ("St. Mary's", "st marys"),
    ("Église", "E\u{301}GLISE"),
    ("Işık Camii", "ISIK CAMİİ"),
    ("Große Straße", "GROSSE-STRASSE"),
    ("Ward ५", "ward 5"),
    ("مَسْجِد", "مسجد"),
  )
  expect sound_of(a) == sound_of(b)
}

// Every character that has one of Unicode's properties.
fn chars_with(property: Str) -> Set<Char> {
  var found = Set<Char>()
  for range in (unicode.property_ranges(property) else panic("it's a property")).chunks(2) {
    for code in range[0]..=range[1] {
      if Char.of(u32(code)) is some(c) { found.add(c) }
    }
  }

  found
}

test "no space, punctuation or invisible character makes a name another" {
  for c in chars_with(each("White_Space", "Punctuation", "Default_Ignorable_Code_Point")) {
    expect sound_of("Ma{c}ry") == sound_of("Mary")
  }
}

// What decomposes is left out, since some of that, such as a raised h, stands for a letter.
test "no accent or apostrophe that's used in Latin, Cyrillic, Hebrew or Arabic makes a name another" {
  var written = chars_with("scx={each("Latin", "Cyrillic", "Hebrew", "Arabic")}")
  written.add_all(chars_with("scx=Common"))
  for c in chars_with("Diacritic").intersection(written) {
    if unicode.nfkd("{c}") != "{c}" or unicode.fold_full("{c}") != "{c}" { continue }
    expect (c, sound_of("Ma{c}ry")) == (c, sound_of("Mary"))
  }
}

test "each letter of Europe's Latin alphabets can be typed in plain ASCII, except for thorn" {
  for c in chars_with("Letter") {
    if c is '\u{c0}'..='\u{17f}' and c is not 'Þ' | 'þ' {
      expect (c, sound_of("{c}").bytes.is_ascii()) == (c, true)
    }
  }
}

// Modifier letters are left out, since many are accents. What decomposes is heard by its parts.
test "every letter and numeral that can be seen counts in a name" {
  unseen = chars_with("Default_Ignorable_Code_Point")
  for c in chars_with(each("Cased_Letter", "Other_Letter", "Number")).difference(unseen) {
    if unicode.nfkd("{c}") != "{c}" { continue }
    expect (c, sound_of("Ward {c}")) != (c, sound_of("Ward"))
  }
}

test "no character's sound takes over ten times its bytes" {
  for code in 0..=0x10_ffff {
    c = Char.of(u32(code)) else continue
    expect sound_of("{c}").size <= 10 * c.utf8_size()
  }
}

// What decomposes is heard by its parts, which may be letters, as in №.
test "any space, punctuation or symbol between two digits is a break" {
  for c in chars_with(each("White_Space", "Punctuation", "Symbol")) {
    if unicode.nfkd("{c}") != "{c}" { continue }
    expect (c, sound_of("Km 1{c}5")) != (c, sound_of("Km 15"))
    expect (c, sound_of("Km 1{c}5")) == (c, sound_of("Km 1 5"))
    expect (c, sound_of("Km{c}1{c}A{c}5{c}")) == (c, sound_of("Km1A5"))
  }
}

test "no invisible character or accent is a break, or keeps a comma from being alone" {
  for c in chars_with("Default_Ignorable_Code_Point").union(Set.of(['\u{301}'])) {
    expect (c, sound_of("Km 1{c}5")) == (c, sound_of("Km 15"))
    expect (c, sound_of("1{c},{c}0{c}00")) == (c, sound_of("1000"))
  }
}

test "names sound the same exactly when they have the same numbers" (seed: u64) {
  var dice = random.new(seed), drawn = List<(Text, List<Text>)>()
  gaps = [",", ",", "，", ".", " ", ", ", " ,", ",,", " - ", "+", "\u{2bc}"]
  for _ in 0..40 {
    var written = "Km 1", numbers: List<Text> = ["1"]
    for _ in 0..dice.between(1, 2) {
      (gap, size) = (gaps[dice.below(gaps.size)], dice.between(1, 4))
      written.add(gap + ["0", "०"][dice.below(2)].repeat(size))
      if not (gap is "," | "，" and size == 3) { numbers.push("") }
      numbers[numbers.size - 1].add("0".repeat(size))
    }

    drawn.push((written + ["", ",", " ."][dice.below(3)], copy numbers))
    drawn.push(("km {numbers.join("/")}", numbers))
  }

  for (a, a_numbers) in drawn {
    for (b, b_numbers) in drawn {
      expect (a, b, sound_of(a) == sound_of(b)) == (a, b, a_numbers == b_numbers)
    }
  }
}

// Each of Unicode's fraction signs that stands for two numbers.
const fractions: List<(Text, Text)> = [
  ("¼", "1/4"),
  ("½", "1/2"),
  ("¾", "3/4"),
  ("⅐", "1/7"),
  ("⅑", "1/9"),
  ("⅒", "1/10"),
  ("⅓", "1/3"),
  ("⅔", "2/3"),
  ("⅕", "1/5"),
  ("⅖", "2/5"),
  ("⅗", "3/5"),
  ("⅘", "4/5"),
  ("⅙", "1/6"),
  ("⅚", "5/6"),
  ("⅛", "1/8"),
  ("⅜", "3/8"),
  ("⅝", "5/8"),
  ("⅞", "7/8"),
  ("↉", "0/3"),
  ("⅟", "1/"),
]

test "a fraction sign sounds like its numbers written out, whatever is beside it" {
  neighbors = ["", "2", "२", "２", "2 ", "2,", "2\u{200b}", "1,000", "A", "-", "¾"]
  for (sign, numbers) in fractions {
    for before in neighbors {
      for after in neighbors {
        written = "Km {before}{sign}{after}"
        expect (written, sound_of(written))
          == (written, sound_of("Km {before} {numbers} {after}".replace("¾", " 3/4 ")))
      }
    }
  }
}

test "the list of fractions has every fraction sign" {
  for c in chars_with("Number") {
    if not unicode.nfkd("{c}").contains("\u{2044}") { continue }
    expect fractions.any(((sign, _)) => sign == "{c}")
  }
}

expect sound_of("1,000th Step") == sound_of("1000th Step")
expect sound_of("かき") != sound_of("かぎ")
expect sound_of("ビル") != sound_of("ビール")
expect sound_of("School 1") != sound_of("School 2")
expect sound_of("काली") != sound_of("कुल")

expect parse_mention(" Clock Tower ") == Mention { name: "Clock Tower", qualifier: none }

expect parse_label("Clock Tower ( Old Town ) ")
  == Label { name: "Clock Tower", qualifier: "Old Town" }

expect parse_label("Clock Tower") fails :needs_qualifier

// Persian needs the zero-width non-joiner.
expect parse_mention("کتاب\u{200c}خانه").name == "کتاب\u{200c}خانه"

test "a name that can't be spoken, or that could pass for another part of a reply, is refused" {
  text = each("", "...", "a;b", "a\nb", "a [destroyed]", "a (b", "a ()", "a (b) c", "a (b (c))")
  expect parse_mention(text) fails :bad_name
}

test "a name that's only an apostrophe or a blank is refused, though Unicode calls it a letter" {
  expect parse_mention(each("\u{2bc}", "\u{640}", "\u{3164}")) fails :bad_name
}

test "a name that's too long is refused, and isn't cut short" {
  name = "é".repeat(80)
  qualifier = "é".repeat(60)
  expect parse_label("{name} ({qualifier})") == Label { name, qualifier }
  expect parse_label("{name}x ({qualifier})") fails :name_too_long
  expect parse_label("{name} ({qualifier}x)") fails :name_too_long
}
