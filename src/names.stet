// Tells how a supplier's name looks on a page, whatever characters it's spelled with.
import unicode

// The name without invisible characters, with single spaces between its words, and with its accents
// composed. Case is kept.
pub fn plain_name(name: Str) -> Text {
  var visible = ""
  for char in name.chars {
    if char is not '\u{200b}' | '\u{200c}' | '\u{200d}' | '\u{2060}' | '\u{feff}' {
      visible.push_char(char)
    }
  }

  unicode.nfc(unicode.words(visible).join(" "))
}

// Gives each character but printable ASCII by its number, so that two spellings can be told apart.
pub fn spelled_out(name: Str) -> Text {
  name.char_list()
    .map(char => if char is ' '..='~' { "{char}" } else { "<U+{Int(char).hex(4).upper_ascii()}>" })
    .join("")
}
