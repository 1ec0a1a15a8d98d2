// Recognizes a person's name in an address, even if it isn't written just as they gave it.
//
// Both are read without case or accents. The examples here are from "Dr Pat O'Brien-Lee84".
// - A *word* ends at a space, or at any punctuation but an apostrophe: dr, pat, o'brien, lee84.
// - A *part* is a name's word, or some of it if it has a number: dr, pat, obrien, lee, 84.
// - A *piece* is divided at apostrophes too: dr, pat, o, brien, lee, 84.
// - A *run* is up to four of a name's pieces in a row, joined together: brien, drpat, brienlee.
// - Any of those is *telling* unless it's a title, a particle, an initial or a number.
// - A *clue* is a telling part, or a run with a telling piece. It's enough to say who called.
// - A *phrase* is the words of an address that no comma, semicolon or parenthesis divides.
import text_search
import unicode
import ./characters
import ./streets

// These don't tell one person from another.
const titles_and_particles: List<Text> = [
  "mr", "mrs", "ms", "mx", "miss", "dr", "prof", "rev", "sir", "jr", "sr", "ii", "iii",
  "and", "of", "the", "da", "de", "del", "der", "di", "el", "la", "st", "van", "von",
]

// A surname may have this many pieces, as "van de Water-Smith" does.
const max_pieces = 4

// A shorter name turns up inside other words by chance.
const min_embedded_size = 6

// Whether `address` has all of the name, or any clue to it. A clue may be one word of the street's
// name, as when Ann Park reports 12 Park Ave, but not in the possessive.
pub fn is_in(name: Str, address: Str) -> Bool {
  Name { words, parts, clues } = Name(name)
  phrases = phrases_of(address)
  has_every_word(phrases, words)
    or has_parts_together(phrases, parts)
    or has_clue_outside_street(phrases, clues)
    or has_possessive_clue(owners_in(address), clues)
}

// ## The four ways that an address gives a name away

// This finds a name that has no clue, such as J. K., and a name of one word that's the street's.
fn has_every_word(phrases: [Phrase], words: [Text]) -> Bool {
  whole = phrases.flat_map(phrase => without_apostrophes(phrase.words))
  not words.is_empty() and words.all(word => {
    whole.has(word)
      or whole.has("{word}s")
      or (Clue.from_text(word) is some(clue) and has_clue(phrases, [clue]))
  })
}

// Whether one piece has two parts of the name, as AnnLee and alee@example.com do. Each part is
// tried with the next one and with the last.
fn has_parts_together(phrases: [Phrase], parts: [Text]) -> Bool {
  var alone = Set<Text>(), anywhere = Set<Text>()
  for at in 1..parts.size {
    first = parts[at - 1]
    for second in [parts[at], parts[parts.size - 1]] {
      joined = [first + second, second + first].filter(both => is_telling(both))
      alone.extend(joined)
      if not is_telling(second) { continue }
      alone.add(unicode.first_graphemes(first, 1) + second)
      if is_telling(first) {
        anywhere.extend(joined.filter(both => both.char_count() >= min_embedded_size))
      }
    }
  }

  phrases.any(phrase => phrase.pieces.any(piece => {
    alone.any(both => spells(piece, both)) or anywhere.any(both => piece.contains(both))
  }))
}

fn has_clue_outside_street(phrases: [Phrase], clues: [Clue]) -> Bool {
  if not has_clue(phrases, clues) { return false }
  street = streets.find(phrases.map(phrase => phrase.words)) else return true
  if has_clue(phrases[..street.phrase], clues) or has_clue(phrases[street.phrase + 1..], clues) {
    return true
  }

  // The address passes if it has no clue once one of the street's words is left out.
  words = phrases[street.phrase].words
  for at in street.first..=street.last {
    if not has_clue([Phrase(words[..at]), Phrase(words[at + 1..])], clues) { return false }
  }

  true
}

// Whether 's or a bare apostrophe follows a clue, as in Lee's, Jones' and Mc Donald's.
fn has_possessive_clue(owners: [List<Text>], clues: [Clue]) -> Bool {
  owners.any(owner => clues.any(clue => clue.ends(owner)))
}

// ## What counts as a clue
//
// One letter by itself counts in one of three ways, by its script:
// - In an alphabet with capitals it's an initial, which isn't telling.
// - In Chinese, Japanese and Korean it's a word like any other, and counts inside a longer piece.
// - In the rest, such as Thai, it would be inside most words by chance. So it's a `letter`, which
//   counts only as a whole piece.
// In any script, it has to be a whole part of the name, so a run of one letter doesn't count.

type Clue = spelling(Text) | letter(Text)

fn clues_of(parts: [Text], pieces: [Text]) -> List<Clue> {
  var clues = parts.filter_map(part => Clue.from_text(part))
  for start in 0..pieces.size {
    for end in start + 1..=min(start + max_pieces, pieces.size) {
      if not pieces[start..end].any(piece => is_telling(piece)) { continue }
      run = pieces[start..end].join("")
      if run.char_count() > 1 { clues.push(:spelling(run)) }
    }
  }

  clues
}

fn Clue.from_text(text: Str) -> Clue? {
  if not is_telling(text) { return none }
  is_letter = text.char_count() == 1 and not text.chars.any(c => is_wide(c))
  if is_letter { :letter(text) } else { :spelling(text) }
}

fn is_telling(text: Str) -> Bool {
  match text.chars.filter(c => unicode.is_letter(c)) {
    [] => false
    [letter] => not unicode.is_lower(letter) and not unicode.is_upper(letter)
    else => not titles_and_particles.has(text)
  }
}

// A piece may add an s, or have the text among other words in a script that has no spaces.
fn spells(piece: Str, text: Str) -> Bool {
  piece == text
    or piece.strip_suffix("s") == text
    or (piece.contains(text) and text.chars.any(c => is_unspaced(c)))
}

fn is_unspaced(c: Char) -> Bool {
  is_wide(c) or unicode.script(c) is :thai | :lao | :khmer | :myanmar
}

// The characters of Chinese, Japanese and Korean are wide.
fn is_wide(c: Char) -> Bool { unicode.char_width(c) == 2 }

// ## Finding a clue among pieces

fn has_clue(phrases: [Phrase], clues: [Clue]) -> Bool {
  for Phrase { pieces, .. } in phrases {
    for start in 0..pieces.size {
      if clues.any(clue => clue.begins(pieces[start..])) { return true }
    }
  }

  false
}

fn Clue.begins(self, pieces: [Text]) -> Bool {
  match self {
    :letter(letter) => pieces.first() == letter
    :spelling(text) => is_spelled_by(text, pieces)
  }
}

// Whether the pieces have the clue, and it takes the last of them to finish it.
fn Clue.ends(self, pieces: [Text]) -> Bool {
  for start in 0..pieces.size {
    tail = pieces[start..]
    if @begins(tail) and not @begins(tail[..tail.size - 1]) { return true }
  }

  false
}

// The text may be in the first piece, or spread over several, as in Mc Donald.
fn is_spelled_by(text: Str, pieces: [Text]) -> Bool {
  var rest = text
  for piece in pieces {
    if spells(piece, rest) { return true }
    rest = rest.strip_prefix(piece) else break
  }

  false
}

// ## Dividing text

// A name, as the checks read it. Its words have no apostrophes.
type Name { words: List<Text>, parts: List<Text>, clues: List<Clue> }

fn Name.new(name: Str) -> Name {
  given = words_of(name)
  words = without_apostrophes(given)
  parts = pieces_of(words)
  clues = clues_of(parts, pieces_of(given))
  Name { words, parts, clues }
}

type Phrase { words: List<Text>, pieces: List<Text> }

fn Phrase.new(take words: List<Text>) -> Phrase { Phrase { pieces: pieces_of(words), words } }

fn phrases_of(address: Str) -> List<Phrase> {
  unicode.split_where(address, c => c is ',' | ';' | '(' | ')').map(it => Phrase(words_of(it)))
}

// The last few pieces before each possessive, which is 's or a bare apostrophe at the end of a word
// or just before a digit. The phrases can't show those, since their words have lost any apostrophes
// at their ends, and ² has become a digit there.
fn owners_in(address: Str) -> List<List<Text>> {
  var owners = List<List<Text>>(), pieces = List<Text>()
  for word in words_with_apostrophes(characters.space_numbers(address)) {
    owner = word.trim_suffix("'").trim_suffix("'s")
    pieces.append(pieces_of([Text(owner)]))
    if owner != word { owners.push(copy pieces.last_items(max_pieces)) }
  }

  owners
}

fn words_of(text: Str) -> List<Text> {
  words_with_apostrophes(text)
    .map(word => Text(word.trim_chars("'")))
    .filter(word => not word.is_empty())
}

// The words with any apostrophes at their ends. Some may be empty.
fn words_with_apostrophes(text: Str) -> List<Text> {
  // The apostrophes come first, since NFKD would make ´ a space and an accent.
  var bare = ""
  for c in unicode.nfkd(characters.with_plain_apostrophes(text)).chars {
    if unicode.char_width(c) > 0 or unicode.is_letter(c) or c.is_space() { bare.push_char(c) }
  }

  folded = text_search.fold(unicode.name_key(bare))
  unicode
    .split_where(folded, c => c.is_space() or (c != '\'' and unicode.is_punctuation_or_symbol(c)))
    .map(word => Text(word))
}

fn pieces_of(words: [Text]) -> List<Text> {
  spaced = characters.space_numbers(words.join(" ")).replace("'", " ")
  unicode.words(spaced).map(piece => Text(piece))
}

fn without_apostrophes(words: [Text]) -> List<Text> { words.map(word => word.replace("'", "")) }
