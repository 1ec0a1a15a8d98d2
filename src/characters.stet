// Which characters are apostrophes, dashes and letters in the text that people type.
import unicode

// Puts a space on each side of every number.
pub fn space_numbers(text: Str) -> Text {
  var spaced = "", is_in_number = false
  for c in text.chars {
    if unicode.is_digit(c) != is_in_number { spaced.push(' ') }
    is_in_number = unicode.is_digit(c)
    spaced.push_char(c)
  }

  spaced
}

// Writes every kind of apostrophe as '.
pub fn with_plain_apostrophes(text: Str) -> Text {
  unicode.split_where(text, c => is_apostrophe(c)).join("'")
}

fn is_apostrophe(c: Char) -> Bool { c is '\'' | '’' | '‘' | 'ʼ' | '´' | '`' }

// Unicode calls these three letters, but they're typed as a dash or an apostrophe.
pub fn is_letter(c: Char) -> Bool { unicode.is_letter(c) and c is not 'ー' | 'ｰ' | 'ʼ' }
