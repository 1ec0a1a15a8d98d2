# Notes

## Rules that must always hold
1. Each complaint that was confirmed is kept, with its number and its caller. It stands unless it's
   withdrawn, and then it plays no part in any incident, count, source or area. The rules about those
   cover only the complaints that stand, and each of these belongs to exactly one incident.
2. Every complaint in an incident is within the gap and distance of another in it, unless it's the
   only one. Two complaints that are that close are never in different incidents.
3. No reply or log line has a complainant's name or phone number. Keeping other people's names and
   disguised numbers out of an address is intake's job. Staff have that job for a corrected address,
   where it covers the caller's too.
4. An incident's count of complainants is shown only when it's three or more. Otherwise it reads
   "fewer than three", and replies are the same, even in their order, whether one person or two made
   its complaints. The number of complaints is still shown, so `1 complaint` means one complainant.
5. A source is flagged as a repeat only if its own incidents in the last thirty days reach the
   threshold. Those of a distant building with the same address never count.
6. A standing complaint in an open incident stays in an open one until staff close it.
7. Which complaints are one source doesn't depend on the order in which they were filed.
8. An address with anyone's number written in the usual way is never accepted. Nor is a report whose
   address has the caller's own, however it's grouped.
9. While the gap and distance stay the same, groupings, counts and flags are just as if only the
   standing complaints had been filed, as they now read.
10. No answer to `withdraw`, `restore` or `correct` depends on who called.
11. A refusal changes nothing.
12. While nothing changes, the pages of `list busiest` have every open incident exactly once, and no
    other.
13. An address is saved with every letter that was sent, or it's refused.
14. Data that an earlier release saved still opens, with the same incidents, numbers and statuses.

## Other rules
- An address is free text. A name that's already saved in one stays, and is printed.
- Complaints whose addresses match are one source only if they're within 1,000 meters of each other,
  directly or through other complaints with that address, of any age. Counts, links, flags and areas
  all go by that source, whenever the complaints were saved.
- Two addresses match if they differ only in case, spacing, punctuation or a usual English
  abbreviation from the list in src/addresses.stet, such as St for Street or 5th for Fifth. But a
  division within a word or a number counts, so 1.2 isn't 12, and Oak Wood isn't Oakwood. A different
  apartment is a different source, and addresses that differ in accents, or in naming their town, stay
  apart.
- When addresses are matched, single letters that spaces or punctuation divide are one word, whenever
  the complaint was saved. A compass point that's written out counts as its letters there, so
  `F. D. R. East` matches `FDRE`, and not `FDR East`. NE, NW, SE or SW at the start of a row stays apart
  if two or more letters follow, even if it's written `N. W.`.
- When addresses are matched, Apt, Apartment or Unit before a number counts for nothing, as # does,
  whenever the complaint was saved. Before a letter they do count, so Apt B isn't Unit B.
- A report or a correction is refused if its address could have anyone's phone number: seven digits
  with no letter between them. A comma and a space end a number, and so does an ordinal such as 68th.
  If such an address was saved earlier, those digits are shown as #. There `ー` and `ｰ` count as `-`,
  and `ʼ` as `'`, so none of them is a letter.
- But seven to nine digits in two or three groups, none longer than five, aren't a phone number, unless
  a group of three is directly followed by a group of four. They're accepted, and printed in full
  whenever they were saved. But if an early release saved the caller's own number in another script's
  digits, it's shown as #, by rule 3.
- A report is refused if its address has the caller's own number, all of their name, or any word of
  it but a title, an initial or a particle such as "de". Case, accents, spaces and punctuation make no
  difference, so "Mc Donald" and "mcdonald84" both have the name McDonald.
- In Thai, Lao, Khmer and Burmese a name also counts inside a longer word, unless it's one character
  once its accents are gone. Then it counts only as a word of its own.
- But one word of the name may be in the street's, as when Ann Park reports 12 Park Ave. The street is
  what follows a house number, up to one of the words that README.md lists, such as Ave or Hwy. The
  exception is off if the address seems to have two streets, as "12 Lee Ave, 1 Oak Plaza" does.
- That exception never covers a word of the name in the possessive. That's one with 's or a bare
  apostrophe after it, whatever its last letter, so a closing quote counts too.
- A complaint's time may be any time in the past, or up to five minutes ahead of the server's clock.
- A connection is closed if its first line isn't a command, if a line has over 1,024 bytes, or after
  30 idle minutes. Blank lines get no reply.
- The kind of noise and the address play no part in grouping.
- After a change, a group that holds the complaint whose number an incident had keeps that number. Of
  several such numbers, it keeps the one whose incident gave it the most complaints, or the lowest if
  they tie. A corrected complaint counts as given by its old incident. With no such number, a group
  takes its lowest complaint's.
- A new `--gap` or `--distance` applies to the complaints that are filed, restored, withdrawn or given
  a time or position from then on. It places that complaint and divides its old incident. No other
  incident is divided, and only that complaint merges any. So rule 2 is about the values in force when
  two complaints were last compared.
- Withdrawing a complaint divides the rest of its incident into the groups that the gap and distance
  still join, each open or closed as the incident was. `show` of that complaint names those incidents
  as they were numbered then, whatever has become of them.
- Restoring a complaint files it under its own number, with a report's effects and reply.
- Correcting only an address or a kind changes no incident's members, number or status. A complaint
  that's given a time or a position, even the one that it had, is grouped afresh. The incident that it
  ends in is open, and any other parts of its old one keep their status.
- What a correction replaced is printed once, in its reply, and never again. The complaint's line ends
  ", corrected" from then on, even if it's put back, or withdrawn and restored.
- A correction's values are checked as a report's are and in the same order, before its number is
  looked up. A field with no value is refused as a blank one in a report is.
- A withdrawal, a restoration or a correction takes under a second in an incident of 5,000, and is
  logged without any address.
- An incident is headed by the address that its complaints name most, or first if they tie. The
  heading goes by address alone, but the incident's flags and source lines go by source.
- `list busiest` goes by the count of complainants that's shown, most first, and then by number, lowest
  first. All that read "fewer than three" tie. The order is worked out afresh for each request.
- With nothing open, every page of `list busiest` is `OK no incidents are open`. Otherwise one that's
  past the end is only `OK`.
- A page of `list busiest` takes under a second with 30,000 open incidents that hold 60,000 complaints.
- Times are shown in UTC, to the second.
- A complaint that's filed within the gap and distance of a closed incident joins it and reopens it.
- Only `close` closes an incident, however old it is. It refuses the number of one that was merged away.
- An incident, open or closed, counts for the source of each of its complaints, if that
  complaint's time is in the last 720 hours. A time that's still ahead of the clock doesn't count yet.
- A source is in an area if any of its complaints from the last thirty days is. All of its incidents
  count, wherever they are.
- A line of `repeats` has the spelling and the position of the source's earliest recent complaint in
  the area. Sources that tie go by address, then by that latitude and then longitude, lowest first.
- `show` names the twenty highest-numbered incidents that are linked to a source, and counts the rest.
- There's no sign-in, so anyone who can reach the port can use every command.
- An incident's complaints are listed even if it has fewer than three complainants.
- Nothing is removed for its age.
- The last seven digits of a phone number tell complainants apart.
