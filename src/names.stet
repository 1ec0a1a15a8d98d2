// Recognizes a person's name in an address, even if it isn't written just as they gave it.
import text_search
import unicode
import ./characters
import ./streets

// These don't tell one person from another.
const titles_and_particles: List<Text> = [
  "mr", "mrs", "ms", "mx", "miss", "dr", "prof", "rev", "sir", "jr", "sr", "ii", "iii",
  "and", "of", "the", "da", "de", "del", "der", "di", "el", "la", "st", "van", "von",
]

// A surname may have this many pieces, as "van de Water-Smith" does.
const max_pieces = 4

// A shorter name turns up inside other words by chance.
const min_embedded_size = 6

// Whether `address` has all of the name, or any part that could tell who it is. One word may be in
// the name of the street, as when Ann Park reports 12 Park Ave, but not in the possessive.
pub fn is_in(name: Str, address: Str) -> Bool {
  (given, Wording { phrases, owners }) = (words_of(name), Wording(address))
  parts = pieces_of(without_apostrophes(given))
  telling = parts.filter(part => is_telling(part)) + runs_of(given)
  has_every_word(phrases, given)
    or has_run_together(phrases, parts)
    or has_part_outside_street(phrases, telling)
    or has_possessive(owners, telling)
}

fn has_every_word(phrases: [Phrase], name: [Text]) -> Bool {
  whole = phrases.flat_map(phrase => without_apostrophes(phrase.words))
  not name.is_empty() and without_apostrophes(name).all(word => {
    whole.has(word) or whole.has("{word}s") or (is_telling(word) and has_any(phrases, [word]))
  })
}

// Whether one word has two parts of the name, as AnnLee and alee@example.com do. Each part is tried
// with the next one and with the last.
fn has_run_together(phrases: [Phrase], parts: [Text]) -> Bool {
  var alone = Set<Text>(), anywhere = Set<Text>()
  for at in 1..parts.size {
    first = parts[at - 1]
    for second in [parts[at], parts[parts.size - 1]] {
      joined = [first + second, second + first].filter(both => is_telling(both))
      alone.extend(joined)
      if not is_telling(second) { continue }
      alone.add(unicode.first_graphemes(first, 1) + second)
      if is_telling(first) {
        anywhere.extend(joined.filter(both => both.char_count() >= min_embedded_size))
      }
    }
  }

  phrases.any(phrase => phrase.pieces.any(piece => {
    alone.any(both => spells(piece, both)) or anywhere.any(both => piece.contains(both))
  }))
}

fn has_part_outside_street(phrases: [Phrase], parts: [Text]) -> Bool {
  if not has_any(phrases, parts) { return false }
  street = streets.find(phrases.map(phrase => phrase.words)) else return true
  if has_any(phrases[..street.phrase], parts) or has_any(phrases[street.phrase + 1..], parts) {
    return true
  }

  // It's let through if leaving out one of the street's words leaves none.
  words = phrases[street.phrase].words
  for at in street.first..=street.last {
    if not has_any([Phrase(words[..at]), Phrase(words[at + 1..])], parts) { return false }
  }

  true
}

// Whether 's or a bare apostrophe follows one of `parts`, as in Lee's, Jones' and Mc Donald's.
fn has_possessive(owners: [List<Text>], parts: [Text]) -> Bool {
  owners.any(owner => parts.any(part => ends_with(owner, part)))
}

// Each telling piece of a name, alone and joined to its neighbors: Cruz, Lacruz and Delacruz. A
// single letter isn't a run, since it only counts if it's a whole word.
fn runs_of(name: [Text]) -> List<Text> {
  pieces = pieces_of(name)
  var runs = List<Text>()
  for start in 0..pieces.size {
    for end in start + 1..=min(start + max_pieces, pieces.size) {
      run = pieces[start..end]
      if run.any(piece => is_telling(piece)) { runs.push(run.join("")) }
    }
  }

  runs.filter(run => run.char_count() > 1)
}

// An initial, a number or a title isn't. Only an alphabet with capitals has initials.
fn is_telling(part: Str) -> Bool {
  match part.chars.filter(c => unicode.is_letter(c)) {
    [] => false
    [letter] => not unicode.is_lower(letter) and not unicode.is_upper(letter)
    else => not titles_and_particles.has(part)
  }
}

// Whether a phrase has one of `parts`, in one piece or spread over several, as in Mc Donald.
fn has_any(phrases: [Phrase], parts: [Text]) -> Bool {
  for Phrase { pieces, .. } in phrases {
    for start in 0..pieces.size {
      if parts.any(part => begins_with(pieces[start..], part)) { return true }
    }
  }

  false
}

fn begins_with(pieces: [Text], part: Str) -> Bool {
  // In a script such as Thai, one letter would be inside most words by chance.
  if part.char_count() == 1 and not part.chars.any(c => is_wide(c)) {
    return pieces.first() == part
  }

  var rest = part
  for piece in pieces {
    if spells(piece, rest) { return true }
    rest = rest.strip_prefix(piece) else break
  }

  false
}

// Whether the pieces have `part`, and it takes the last of them to finish it.
fn ends_with(pieces: [Text], part: Str) -> Bool {
  for start in 0..pieces.size {
    tail = pieces[start..]
    if begins_with(tail, part) and not begins_with(tail[..tail.size - 1], part) { return true }
  }

  false
}

// It may be a possessive, or among other words in a script that has no spaces.
fn spells(piece: Str, part: Str) -> Bool {
  piece == part
    or piece.strip_suffix("s") == part
    or (piece.contains(part) and part.chars.any(c => is_unspaced(c)))
}

fn is_unspaced(c: Char) -> Bool {
  is_wide(c) or unicode.script(c) is :thai | :lao | :khmer | :myanmar
}

// The characters of Chinese, Japanese and Korean are wide.
fn is_wide(c: Char) -> Bool { unicode.char_width(c) == 2 }

// ## Dividing text

type Phrase { words: List<Text>, pieces: List<Text> }

fn Phrase.new(take words: List<Text>) -> Phrase { Phrase { pieces: pieces_of(words), words } }

// An address, as the checks read it. `owners` has the last few pieces before each possessive.
type Wording { phrases: List<Phrase>, owners: List<List<Text>> }

fn Wording.new(address: Str) -> Wording {
  phrases = unicode.split_where(address, c => c is ',' | ';' | '(' | ')')
  Wording { phrases: phrases.map(phrase => Phrase(words_of(phrase))), owners: owners_in(address) }
}

// A possessive is 's or a bare apostrophe at the end of a word, or just before a digit. The phrases
// can't show which those are, since they've lost such apostrophes, and ² has become a digit there.
fn owners_in(address: Str) -> List<List<Text>> {
  var owners = List<List<Text>>(), pieces = List<Text>()
  for word in words_with_apostrophes(characters.space_numbers(address)) {
    owner = word.trim_suffix("'").trim_suffix("'s")
    pieces.append(pieces_of([Text(owner)]))
    if owner != word { owners.push(copy pieces.last_items(max_pieces)) }
  }

  owners
}

// The words of a text, without case or accents. Any punctuation but an apostrophe ends one.
fn words_of(text: Str) -> List<Text> {
  words_with_apostrophes(text)
    .map(word => Text(word.trim_chars("'")))
    .filter(word => not word.is_empty())
}

// The same, but with any apostrophes at a word's ends. Some words may be empty.
fn words_with_apostrophes(text: Str) -> List<Text> {
  // The apostrophes come first, since NFKD would make ´ a space and an accent.
  var bare = ""
  for c in unicode.nfkd(characters.with_plain_apostrophes(text)).chars {
    if unicode.char_width(c) > 0 or unicode.is_letter(c) or c.is_space() { bare.push_char(c) }
  }

  folded = text_search.fold(unicode.name_key(bare))
  unicode
    .split_where(folded, c => c.is_space() or (c != '\'' and unicode.is_punctuation_or_symbol(c)))
    .map(word => Text(word))
}

// Divides words at their apostrophes and numbers, as in O'Brien and apt2lee.
fn pieces_of(words: [Text]) -> List<Text> {
  spaced = characters.space_numbers(words.join(" ")).replace("'", " ")
  unicode.words(spaced).map(piece => Text(piece))
}

fn without_apostrophes(words: [Text]) -> List<Text> { words.map(word => word.replace("'", "")) }
