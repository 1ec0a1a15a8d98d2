// Which characters are apostrophes, dashes and letters in the text that people type.
// An address's key is saved, and goes by these, so a change here may need a new version of Address.
import unicode

fn is_apostrophe(c: Char) -> Bool { c is '\'' | '’' | '‘' | 'ʼ' | '´' | '`' }

// The hyphen key gives one of these when it types Japanese.
fn is_japanese_dash(c: Char) -> Bool { c is 'ー' | 'ｰ' }

// Whether it's a letter that keeps two numbers apart. Unicode also counts the Japanese dashes and
// ʼ, but they're typed among the digits of one number.
pub fn is_letter(c: Char) -> Bool {
  unicode.is_letter(c) and not is_japanese_dash(c) and not is_apostrophe(c)
}

// Writes every kind of apostrophe as '.
pub fn with_plain_apostrophes(text: Str) -> Text {
  unicode.split_where(text, c => is_apostrophe(c)).join("'")
}

// Puts a space on each side of every number.
pub fn space_numbers(text: Str) -> Text {
  var spaced = "", is_in_number = false
  for c in text.chars {
    if unicode.is_digit(c) != is_in_number { spaced.push(' ') }
    is_in_number = unicode.is_digit(c)
    spaced.push_char(c)
  }

  spaced
}
