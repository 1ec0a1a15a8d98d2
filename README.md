# Noise complaint incident clusterer

A line server for a city's noise office. It groups complaints that are close in time and place into
incidents, links the incidents at one building, and flags repeat sources. It never shows who called.

## Running it

    stet build
    tmp/main --listen 127.0.0.1:7400

| Option | Default | Meaning |
|-|-|-|
| `--gap` | `1h` | the longest time between two complaints that are grouped |
| `--distance` | `150` | the most meters between them |
| `--threshold` | `3` | how many incidents in thirty days make a source a repeat |
| `--data` | `data` | the folder where complaints are saved |

There's no sign-in or encryption, so listen only where the office alone can connect. A caller's name
isn't saved, but the last seven digits of their number are, so keep the data folder private.
Back that folder up before an upgrade, since an older release may refuse what a newer one has saved.

## Using it
Connect with any line client, such as `nc` or `telnet`. The last line of a reply begins with `OK` or
`ERR`. A write is on disk before its `OK`, and a report that's sent twice is filed twice.

Lines are UTF-8, in both directions. A `report` or `correct` line with any other bytes, or with `�`
(U+FFFD), gets `ERR encoding` before its parts are checked, and the connection stays open. An address
that an earlier release saved with `�` stays as it is until staff correct it.

| Command | What it does |
|-|-|
| `report NAME \| PHONE \| TIME \| LAT,LON \| ADDRESS \| KIND` | files a complaint |
| `list` | lists the open incidents, by number |
| `list busiest` | lists them with the most complainants first |
| `show N` | shows incident N, or the one that has complaint N |
| `close N` | closes incident N, until another complaint joins it |
| `correct N FIELD VALUE` | changes complaint N's `time`, `position`, `address` or `kind` |
| `withdraw N` | takes complaint N out of its incident, and out of every count and flag |
| `restore N` | files a withdrawn complaint again, under its own number |
| `repeats LAT,LON METERS` | lists the repeat sources in that circle, with the most incidents first |
| `help`, `quit` | |

NAME may be blank. TIME is `now`, or like `2027-01-06T23:10:00-05:00`. The position and the address
are those of the noise, and an address with the caller's name or a phone number in it is refused.
KIND is `music`, `party`, `voices`, `animal`, `construction`, `machinery`, `vehicle`, `alarm` or
`other`. An incident has the number of one of its complaints, at first the one that opened it, and a
complaint that's near several incidents merges them. A listing stops after 100 items, and its `OK`
line then gives the command for the next page.

`list busiest` counts each complainant once, and incidents that tie go by number, lowest first. All
those with "fewer than three" tie, so that the order doesn't give away which have one and which two.
In `list busiest after 100`, the number is a place in that order, and not an incident's. The order is
worked out afresh for each page, so a change between two pages can repeat an incident or skip one.

An address may share one word with its caller if that word is in the street's name, as when Ann Lee
reports `12 Lee Hwy`. The name has to be one or two words after a house number, and end in Street,
Avenue, Road, Boulevard, Drive, Lane, Place, Court, Square, Way, Park, Terrace, Highway, Parkway,
Freeway, Expressway, Turnpike, Circle, Crescent, Alley, Plaza or Trail, or a short form such as Hwy.
The address is refused if the word is anywhere else, or if it seems to have a second street, though a
shared title or initial doesn't count. To get an honest one in, such as `12 Lee Loop`, leave NAME blank.

That exception never covers a word of the name in the possessive, such as `Lee's` or `Jones'`. So Ann
Mark has to leave NAME blank to report `8 St Mark's Pl`. Any of `'`, `’`, `‘`, `ʼ`, `´` and the
backtick is an apostrophe. No rule can always tell a street from a person, and with no apostrophe Ann
Lee's `12 Broadway #3 Lees place` is still accepted and printed.

Only a lone letter from an alphabet that has capitals is an initial, as in J Smith or Ж Петров. Other
words of a name count however short they are, apart from titles and particles such as Mrs and de. In
Chinese, Japanese and Korean they count inside a longer word too, so 王 小明 has to leave NAME blank to
report `12 王府井大街`. A name is only divided where it's written apart, so `above 王` from 王小明 is
accepted and printed.

Seven or more digits in a row count as a phone number, even with spaces or punctuation among them,
which includes the Japanese `ー` and `ｰ`. The exception is seven to nine digits in two or three groups
of up to five, as in `104-20 68 Dr` or a ZIP+4 code, unless a group of three is directly followed by a
group of four. So someone else's number gets in if it's grouped oddly, like `5550 101`. The caller's
own is refused however it's grouped. To report `204-1200 Oak St`, write `204, 1200 Oak St`.

A source is one building or apartment. Complaints whose addresses match are one source if they're
within 1,000 meters of each other, directly or through other complaints with that address. Since two
sources may share an address, each line of `repeats` also gives a position.

When addresses are matched, all six apostrophes count for nothing within a word, and single letters in
a row are one word. So `M.L. King`, `M. L. King`, `M L King` and `ML King` match, though `Oak Wood` and
`Oakwood` don't. This applies to saved complaints too. It has two limits, where a repeat can be missed:
- N, S, E or W stays apart at the start of a row if a space follows, since it may be a compass point.
  So `N. M. L. King` matches `North ML King`, but `S. R. 9` doesn't match `S.R. 9` or `SR 9`.
- Letters that only periods divide are a word by themselves, and don't join the letter or compass point
  beside them. So `J. F.K.` matches `J FK` and not `JFK`, and `12A M.L. King` doesn't match
  `12A M. L. King`. `correct` can give such complaints one spelling.

This session was on 7 January 2027. `>` marks what was typed.

    > report Ann Lee | 555-0101 | 2027-01-01T23:10:00Z | 40.7306,-73.9866 | 12 Oak St | party
    OK complaint 1 opened incident 1
    > report Ann Lee | 555-0101 | 2027-01-03T22:00:00Z | 40.7306,-73.9866 | 12 Oak Street | music
    OK complaint 2 opened incident 2
    > report Bo Diaz | 555-0102 | 2027-01-05T23:00:00Z | 40.7306,-73.9866 | 12 Oak St | music
    OK complaint 3 opened incident 3
    > report Cy Wu | 555-0103 | 2027-01-05T23:40:00Z | 40.7309,-73.9862 | 16 Oak St | voices
    OK complaint 4 joined incident 3
    > show 3
    incident 3 (open): music, voices at 12 Oak St and 1 other address
      2027-01-05T23:00:00Z to 2027-01-05T23:40:00Z, 2 complaints, complainants: fewer than three
      complaint 3: 2027-01-05T23:00:00Z, music at 12 Oak St (40.730600,-73.986600)
      complaint 4: 2027-01-05T23:40:00Z, voices at 16 Oak St (40.730900,-73.986200)
      repeat source: 12 Oak St, 3 incidents in the last 30 days, linked to 1, 2
      source: 16 Oak St, 1 incident in the last 30 days
    OK
    > repeats 40.73,-73.99 1000
    repeat 1: 12 Oak St (40.730600,-73.986600), 3 incidents in the last 30 days
    OK
    > close 3
    OK closed incident 3

### Mending a complaint
`correct` takes several fields in any order, divided by `|`. Its reply begins with the complaint's
former line, so that a mistake can be put back, and that's the last time it's printed. Given a time or
a position, the complaint is grouped afresh and ends in an open incident. A withdrawal or a move may
split an incident, and the reply names the parts that are left. NOTES.md says how they're numbered.

    > correct 4 address 14 Oak St | kind party
    was complaint 4: 2027-01-05T23:40:00Z, voices at 16 Oak St (40.730900,-73.986200)
    OK corrected complaint 4 in incident 3
    > withdraw 3
    OK withdrew complaint 3, leaving incident 4
    > show 3
    complaint 3 was withdrawn, leaving incident 4
    OK
    > restore 3
    OK complaint 3 reopened incident 4

There are two limits to privacy here:
- **A corrected address isn't compared with the caller.** The name isn't saved, and a refusal would
  confirm a guess at the number. It's refused if it has a phone number in a usual form. But the
  caller's name, or their number grouped like a house's, is accepted and printed, so leave those out.
- **Anyone who can file or move complaints can learn about callers from the counts.** A complaint
  raises an incident's count only if its caller is new to that incident. So a report from a guessed
  number shows whether that number complained, and a move shows whether two complaints share a caller.
  "Fewer than three" doesn't stop this, since made-up callers can be added until a count appears.

## What's proved
These take the store library's word for its tables and indexes, and start from an empty store. A
complaint *stands* unless it's withdrawn. Two complaints are *near* if they're within the gap and
distance of each other.

**Of every change that the program can save,** including any that's added later:
- Every complaint keeps its number and its caller. It's corrected, withdrawn or restored only if a
  client asked for that, and a correction changes just the fields that were given.
- Each complaint that stands is in exactly one incident. An incident is split only when one of its own
  complaints is withdrawn, or is given a time or a position.
- Two standing complaints share an incident exactly when they're near, or a chain of near ones joins
  them. So withdrawn complaints and replaced values make no difference to the groups. This holds as
  long as `--gap` and `--distance` have never been changed.
- A standing complaint in an open incident stays in an open one, unless a client asked to close that
  incident.
- A change that's refused alters nothing.
- The change is the one that a client's line was parsed as. Its `OK` is only made once the store has
  saved it.

**Of filing and closing:**
- Filing merges just the incidents that have a complaint near the new one, and leaves the result
  open.
- Closing succeeds exactly for an open incident, and changes nothing else.

**Of withdrawing, restoring and correcting:**
- Any complaint that stands can be withdrawn or corrected, and any that's withdrawn can be restored,
  as long as the command is well formed and the store can save it.
- A withdrawal divides the rest of its incident into just the groups that today's gap and distance
  join, each open or closed as the incident was, and touches no other. A part keeps the incident's
  number if it has that complaint, and otherwise takes its lowest complaint's.
- A restoration is a filing of the same complaint, under its own number.
- Correcting only an address or a kind changes no incident's members, number or status. After a new
  time or position, the complaint's incident is open, and every complaint outside it keeps its status.

**Of counts and flags,** which cover only the complaints that stand:
- The count that's printed under an incident's number is that of its own different complainants if
  there are three or more, and otherwise it reads "fewer than three".
- Both forms of `list`, and `show` and `repeats`, print a flag only for a source whose incidents in
  the thirty days up to the request reach the threshold. A source's line in `show` is flagged whenever
  they do, and the search behind `repeats` misses no such source in the area.
- Complaints with matching addresses are one source exactly when they're within 1,000 meters, directly
  or through others with that address. Their age and the order of filing make no difference. So an
  incident at a distant building with the same address never counts toward a flag.
- These proofs take it as given which addresses match, and which phone numbers are one complainant.
  Deciding that is only tested, and a mistake there would give a wrong flag or count.
- They stop at the functions that write those lines. Putting lines together into a page is only
  tested, and so is that no other text looks like a count or a flag.

**Of `list busiest`:**
- Its order has every open incident exactly once, and no other. It goes by the count that's shown,
  most first, and then by number.
- The next 100 in that order are chosen for a page. If there are more, the page ends with the command
  for the next one, and otherwise with `OK`.
- That a page prints just the incidents that were chosen, and in that order, is only tested.

**Of who called:**
- Whoever made the complaints, `list`, `show` and `repeats` get the same answers from the saved data,
  apart from an incident's count.
- The order of `list busiest` depends only on which incidents are open and the counts that they show.
  So the order never tells one complainant from two.
- Whoever made this complaint or any earlier one, a `report`, `close`, `withdraw`, `restore` or
  `correct` has the same outcome, or is refused for the same reason once it's parsed.
- These proofs don't cover what can be worked out from the counts. Someone who files reports can
  learn from those whether a number complained, or whether "fewer than three" is one or two.
- Nor do they cover a name or a number that's typed into an address. Refusing those is only tested,
  and misses some.
- They stop before the text of the replies and the log, and say nothing of how long a reply takes.
  They cover only today's ways to read the data, so a new one needs its own proof in src/privacy.stet.

## What's checked in other ways
- **By the compiler:** names and numbers are sealed as a line is parsed. Only src/callers.stet can
  open them or read the digits that are saved, and it lends the name to src/names.stet. Only the
  module src/incidents.stet can read the tables that say who made each complaint.
- **On every write,** as well as by proof: no complaint is lost or gets another caller, or changes
  without being marked as corrected. Its incident exists, and is split only by a write that withdraws
  or corrects a complaint. An incident that gains a complaint is open, unless such a write moved that
  from a closed one, and only incidents are on the open list. That a new complaint's number is unused
  is checked on every filing.
- **Only tested, about callers:** that a report is refused if its address has the caller's name or
  number, that any address is refused if it has a number in a usual form, and that no reply or log
  line repeats those from a refused request. Whole sessions are also played twice with different
  callers, and every reply and log line has to match but for the counts.
- **Only tested, otherwise:** parsing, turning degrees into meters, matching addresses and phone
  numbers, an incident's links, which number is kept in a merge or a move, the incidents that a
  correction's reply names as merged or left, the order of `repeats` and that it lists a source once,
  upgrading saved data, and the rest of each reply's text. So is that the log has no address, that an
  address is saved with every letter that was sent or is refused, and that confirmed writes survive
  crashes, full disks and clients that act at once.
- **Not checked:** an address is printed even if it has the name of someone other than its caller, a
  nickname or a misspelling, a name that reads as its street, or a number that's spelled out. So is
  one with someone else's number in parts, like "555, 0101", or grouped like a house's, like
  "5550 101". Keeping those out is intake's job. A corrected address may also have its own caller's.

Filing takes longer the more complaints there are within the gap, across the whole city. It's under
a millisecond with 1,000, and about 10 ms with 30,000. `list`, `show` and `repeats` read every
complaint, of any age, at the addresses that they cover. That took under 0.2 s with 60,000 at one
address, and about as long for `repeats` over a whole city with 300,000 from three years.

Each page of `list busiest` also reads every complaint of every open incident. With 60,000 in 30,000
incidents, a page took about 0.05 s, and 0.35 s when it held half of those complaints.

Withdrawing or moving a complaint may measure every pair in its incident, and other clients wait
meanwhile. At worst that took about 0.1 s with 5,000 complaints in the incident, and 7 s with 60,000.
