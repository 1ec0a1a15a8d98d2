# Notes

## Rules that must always hold
1. Each complaint that was confirmed is kept, with its number and its caller, whatever its age. It
   stands unless it's withdrawn, and then it plays no part in any incident, count, source or area. Each
   one that stands belongs to exactly one incident.
2. While the gap and distance stay the same, two standing complaints share an incident exactly when
   they're within those of each other, directly or through other standing complaints. So groups, counts
   and flags are just as if only the standing complaints had been filed, as they now read, in any order.
3. A standing complaint in an open incident stays in an open one until staff close it.
4. No reply or log line has the name or the phone number that a report gave for its caller, unless it
   was also typed into an address and got past the checks. README.md says which forms do. An address is
   never accepted with anyone's number in a usual form, such as 555-0101 or 5550101. Nor is a report's
   with the caller's own in any script's digits, however they're grouped.
5. An incident's count of complainants is shown only when it's three or more, and otherwise it reads
   "fewer than three". Apart from that count, no answer to a listing, `close`, `withdraw`, `restore` or
   `correct` depends on who called, even in its order. The number of complaints is always shown, so
   `1 complaint` does mean one complainant.
6. A source is flagged as a repeat only if its own incidents in the last thirty days reach the
   threshold. Those of a distant building with the same address never count, and which complaints are
   one source doesn't depend on the order in which they were filed.
7. A request that gets `ERR` changes nothing, unless that's `ERR unconfirmed`, which may have been saved.
8. While nothing changes, the pages of `list busiest` have every open incident exactly once, and no
   other.
9. An address is saved with every letter that was sent, or it's refused.
10. Data that an earlier release saved still opens, with the same incidents, numbers and statuses.

## Other rules
### Connections and pages
- A connection is closed if its first line isn't a command, if a line has over 1,024 bytes, or after
  30 idle minutes. Blank lines get no reply.
- A page that's past the end has no items. There `show` gives just the incident's summary and `OK`,
  and the other listings give just `OK`. But with nothing to list, every page says so, as in
  `OK no incidents are open`.
- A complaint's time may be any time in the past, or up to five minutes ahead of the server's clock.
  Times are shown in UTC.
- A page of `list busiest` takes under a second with 30,000 open incidents that hold 60,000 complaints.
  So does a withdrawal, a restoration or a correction in an incident of 5,000.

### Incidents
- The kind of noise and the address play no part in grouping.
- After a change, a group that holds the complaint whose number an incident had keeps that number. Of
  several such numbers, it keeps the one whose incident gave it the most complaints, or the lowest if
  they tie. A corrected complaint counts as given by its old incident. With no such number, a group
  takes its lowest complaint's.
- A new `--gap` or `--distance` applies to the complaints that are filed, restored, withdrawn or given
  a time or position from then on. It places that complaint and divides its old incident. No other
  incident is divided, and only that complaint merges any.
- Only `close` closes an incident, however old it is. It refuses the number of one that was merged away.
- `show` lists an incident's complaints even if it has fewer than three complainants.
- An incident is headed by the address that its complaints name most, or first if they tie. The
  heading goes by address alone, but the incident's flags and source lines go by source.

### Mending
- `show` of a withdrawn complaint names the incidents that it left as they were numbered then, whatever
  has become of them. Restoring it gets a report's reply.
- A complaint that's given a time or a position is grouped afresh, even if it's the one that it had.
- A corrected complaint's line ends ", corrected" from then on, even if it's put back, or withdrawn and
  restored.
- A correction's values are checked as a report's are and in the same order, before its number is
  looked up. A field with no value is refused as a blank one in a report is.

### Sources and flags
- An incident, open or closed, counts for the source of each of its complaints, if that complaint's
  time is in the last 720 hours. A time that's still ahead of the clock doesn't count yet.
- A source is in an area if any of its complaints from the last thirty days is. All of its incidents
  count, wherever they are.
- A line of `repeats` has the spelling and the position of the source's earliest recent complaint in
  the area. Sources that tie go by address, then by that latitude and then longitude, lowest first.
- `show` names the twenty highest-numbered incidents that are linked to a source, and counts the rest.

### Matching addresses
- The abbreviations are those in src/addresses.stet, such as St for Street or 5th for Fifth.
- Punctuation that divides a number counts, so 1.2 isn't 12. An apostrophe within a word doesn't. Here
  and in names, any of `'`, `’`, `‘`, `ʼ`, `´` and the backtick is an apostrophe.
- Single letters in a row are one word, within README.md's limits. A compass point that's written out
  counts as its letters there, so `F. D. R. East` matches `FDRE`, and not `FDR East`. NE, NW, SE or SW
  at the start of a row stays apart if two or more letters follow, even if it's written `N. W.`.
- Apt, Apartment or Unit counts for nothing before a number, as # does, but it counts before a letter.

### Names and numbers in an address
- Case, accents, spaces and punctuation make no difference to a name, so "Mc Donald" and "mcdonald84"
  both have the name McDonald. All of a name is refused even if it's only titles and initials, or is
  one word that's also the street's.
- Only a lone letter from an alphabet that has capitals is an initial, as in J Smith or Ж Петров. Other
  words count however short they are.
- In Thai, Lao, Khmer and Burmese a name also counts inside a longer word, unless it's one character
  once its accents are gone. Then it counts only as a word of its own.
- A word of a name is in the possessive if 's or a bare apostrophe follows it, whatever its last
  letter, so a closing quote counts too.
- A letter ends a phone number, and so do a comma and a space, or an ordinal such as 68th. `ー`, `ｰ`
  and `ʼ` count as punctuation there, and not as letters.
- Digits are grouped like a house's if there are seven to nine in two or three groups, none longer than
  five, unless a group of three is directly followed by a group of four.
- If an earlier release saved a phone number in an address, its digits are shown as #. Digits that are
  grouped like a house's are printed in full, unless an early release saved the caller's own number
  that way in another script's digits.
