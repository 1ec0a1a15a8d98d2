# Notes

## Rules that must always hold
1. Each complaint that was confirmed is kept, and belongs to exactly one incident.
2. Every complaint in an incident is within the gap and distance of another in it, unless it's the
   only one. Two complaints that are that close are never in different incidents.
3. No reply or log line has a complainant's name or phone number. Keeping other people's names and
   disguised numbers out of an address is intake's job.
4. An incident's count of complainants is shown only when it's three or more. Otherwise it reads
   "fewer than three".
5. A source is flagged as a repeat only if its own incidents in the last thirty days reach the
   threshold. Those of a distant building with the same address never count.
6. An incident stays on the open list until staff close it, or it's merged into one that's open.
7. Which complaints are one source doesn't depend on the order in which they were filed.
8. An address with the caller's own number, or anyone's written in the usual way, is never accepted.

## Other rules
- An address is free text. A name that's already saved in one stays, and is printed.
- Complaints whose addresses match are one source only if they're within 1,000 meters of each other,
  directly or through other complaints with that address, of any age. Counts, links, flags and areas
  all go by that source, whenever the complaints were saved.
- Two addresses match if they differ only in case, spacing, punctuation or a usual English
  abbreviation from the list in src/addresses.stet, such as St for Street or 5th for Fifth. But a
  division within a word or a number counts, so 1.2 isn't 12, and Oak Wood isn't Oakwood. A different
  apartment is a different source, and addresses that differ in accents, or in naming their town, stay
  apart.
- When addresses are matched, Apt, Apartment or Unit before a number counts for nothing, as # does,
  whenever the complaint was saved. Before a letter they do count, so Apt B isn't Unit B.
- A complaint is refused if its address could have anyone's phone number: seven digits with no letter
  between them. A comma and a space end a number, and so does an ordinal such as 68th. If such an
  address was saved earlier, those digits are shown as #.
- But seven to nine digits in two or three groups, none longer than five, aren't a phone number, unless
  a group of three is directly followed by a group of four. They're accepted, and printed in full
  whenever they were saved. But if an early release saved the caller's own number in another script's
  digits, it's shown as #, by rule 3.
- A complaint is refused if its address has the caller's own number, all of their name, or any word of
  it but a title, an initial or a particle such as "de". Case, accents, spaces and punctuation make no
  difference, so "Mc Donald" and "mcdonald84" both have the name McDonald.
- But one word of the name may be in the street's, as when Ann Park reports 12 Park Ave. The street is
  what follows a house number, up to one of the words that README.md lists, such as Ave or Hwy. The
  exception is off if the address seems to have two streets, as "12 Lee Ave, 1 Oak Plaza" does.
- A complaint's time may be any time in the past, or up to five minutes ahead of the server's clock.
- A connection is closed if its first line isn't a command, if a line has over 1,024 bytes, or after
  30 idle minutes. Blank lines get no reply.
- The kind of noise and the address play no part in grouping.
- When incidents merge, the one with the most complaints keeps its number, or the oldest if they tie.
- A new `--gap` or `--distance` applies to the complaints that are filed from then on. Incidents that
  exist aren't regrouped, so rule 2 is about the values in force when the later of two complaints came.
- An incident is headed by the address that its complaints name most, or first if they tie. The
  heading goes by address alone, but the incident's flags and source lines go by source.
- Times are shown in UTC, to the second.
- A complaint that belongs to a closed incident joins it and reopens it.
- Only `close` closes an incident, however old it is. It refuses the number of one that was merged away.
- An incident, open or closed, counts for the source of each of its complaints, if that
  complaint's time is in the last 720 hours. A time that's still ahead of the clock doesn't count yet.
- A source is in an area if any of its complaints from the last thirty days is. All of its incidents
  count, wherever they are.
- A line of `repeats` has the spelling and the position of the source's earliest recent complaint in
  the area. Sources that tie go by address, then by that latitude and then longitude, lowest first.
- `show` names the twenty highest-numbered incidents that are linked to a source, and counts the rest.
- There's no sign-in, so anyone who can reach the port can use every command.
- An incident's complaints are listed even if it has fewer than three complainants.
- Nothing is removed for its age.
- The last seven digits of a phone number tell complainants apart.
