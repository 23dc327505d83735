// Which names a street may be given, and which of them are the same name.
import unicode

// Names that look alike have the same key, and a name that can't be seen has an empty one.
pub fn key(name: Str) -> Text {
  visible = name.replace("\u{200b}", "").replace("\u{feff}", "")
  unicode.name_key(unicode.words(visible).join(" "))
}

pub fn is_legible(name: Str) -> Bool {
  for char in name.chars {
    if unicode.category(char) is :control and char is not '\t' | '\r' | '\n' { return false }
  }

  not key(name).is_empty()
}

test "white space and zero-width spaces count only as a gap between words" {
  expect key("\u{feff} High\t\u{200b}\u{a0}\r\nSTREET\u{3000}\u{200b}") == "high street"
  expect key("High\u{200b}Street") == "highstreet"
  expect key("E\u{200b}\u{301}glise") == key("église")
}

test "of the control characters, a name may have only a tab or a line break" {
  for code in 0..0x100 {
    char = Char.of(u32(code)) else panic("it's a character")
    expect is_legible("a{char}b") == (code is 9 | 10 | 13 | 0x20..=0x7e | 0xa0..=0xff)
  }
}
