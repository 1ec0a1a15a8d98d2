# Noise complaint incident clusterer

This is a server for a city's noise office. Intake clerks send it one line for each complaint, and
staff use it to see which complaints are about the same noise, and which buildings keep causing them.

It groups complaints that are close in time and place into an *incident*. It links the incidents at
one building or apartment, which is a *source*, and flags a source as a *repeat* once it has had
enough incidents in thirty days. It doesn't show who called, and it gives an incident's number of
complainants only if that's three or more.

## Trying it
Build the server, and start it on an empty folder. It usually takes three incidents to flag a source,
and `--threshold 1` lets you see a flag at once.

    stet build
    tmp/main --listen 127.0.0.1:7400 --data "$(mktemp -d)" --threshold 1

In another terminal, run `nc 127.0.0.1 7400`, and type what follows each `>`. The first two
complaints are 40 minutes and about 50 meters apart, so they make one incident.

    > report Ann Lee | 555-0101 | 2020-01-01T23:00:00Z | 40.7306,-73.9866 | 12 Oak St | music
    OK complaint 1 opened incident 1
    > report Bo Diaz | 555-0102 | 2020-01-01T23:40:00Z | 40.7309,-73.9862 | 16 Oak St | voices
    OK complaint 2 joined incident 1
    > list
    incident 1 (open): music, voices at 12 Oak St and 1 other address
      2020-01-01T23:00:00Z to 2020-01-01T23:40:00Z, 2 complaints, complainants: fewer than three
    OK

That was too long ago to count toward a flag. A new complaint at the same building does count, and
its incident is linked to the old one.

    > report Cy Wu | 555-0103 | now | 40.7306,-73.9866 | 12 Oak Street | party
    OK complaint 3 opened incident 3
    > repeats 40.73,-73.99 1000
    repeat 1: 12 Oak Street (40.730600,-73.986600), 1 incident in the last 30 days
    OK
    > show 1
    incident 1 (open): music, voices at 12 Oak St and 1 other address
      2020-01-01T23:00:00Z to 2020-01-01T23:40:00Z, 2 complaints, complainants: fewer than three
      complaint 1: 2020-01-01T23:00:00Z, music at 12 Oak St (40.730600,-73.986600)
      complaint 2: 2020-01-01T23:40:00Z, voices at 16 Oak St (40.730900,-73.986200)
      repeat source: 12 Oak St, 1 incident in the last 30 days, linked to 3
      source: 16 Oak St, 0 incidents in the last 30 days
    OK
    > close 1
    OK closed incident 1

## Running it
| Option | Default | Meaning |
|-|-|-|
| `--listen` | | where clients connect, as HOST:PORT |
| `--data` | `data` | the folder where complaints are saved |
| `--gap` | `1h` | the longest time between two complaints that are grouped |
| `--distance` | `150` | the most meters between them |
| `--threshold` | `3` | how many incidents in thirty days make a source a repeat |

There's no sign-in or encryption, so anyone who can reach the port can use every command. Listen only
where the office alone can connect. A caller's name isn't saved, but the last seven digits of their
number are, so keep the data folder private. Back that folder up before an upgrade, since an older
release may refuse what a newer one has saved.

## Commands
Any line client will do, such as `nc` or `telnet`. The last line of a reply begins with `OK` or `ERR`,
and a write is on disk before its `OK`.

| Command | What it does |
|-|-|
| `report NAME \| PHONE \| TIME \| LAT,LON \| ADDRESS \| KIND` | files a complaint |
| `list` | lists the open incidents, by number |
| `list busiest` | lists them with the most complainants first |
| `show N` | shows incident N, or the one that has complaint N |
| `close N` | closes incident N, until another complaint joins it and reopens it |
| `repeats LAT,LON METERS` | lists the repeat sources in that circle, with the most incidents first |
| `correct N FIELD VALUE` | changes complaint N's `time`, `position`, `address` or `kind` |
| `withdraw N` | takes complaint N out of its incident, and out of every count and flag |
| `restore N` | files a withdrawn complaint again, under its own number |
| `help` | lists the commands and the settings |
| `quit` | ends the connection |

Lines are UTF-8, in both directions. A `report` or `correct` line with any other bytes, or with `�`
(U+FFFD), gets `ERR encoding` before its parts are checked, and the connection stays open.

### Reporting
NAME may be blank. TIME is `now`, or like `2027-01-06T23:10:00-05:00`. The position and the address
are those of the noise. KIND is `music`, `party`, `voices`, `animal`, `construction`, `machinery`,
`vehicle`, `alarm` or `other`. An incident has the number of one of its complaints, at first the one
that opened it, and a complaint that's near several incidents merges them.

Addresses are printed, so a report gets `ERR private` if its address seems to say who called:
- It may not have a word of the caller's name, apart from a title, an initial or a particle such as
  "de". One word may be in the street's name, as when Ann Lee reports `12 Lee Hwy`, but not in the
  possessive.
- It may not have anyone's phone number, which is seven or more digits in a row, even with spaces or
  punctuation among them. Digits that are grouped like a house's, as in `104-20 68 Dr` or a ZIP+4
  code, are accepted unless they're the caller's own number.

### Listing
A listing stops after 100 items, and its `OK` line then gives the command for the next page.

`list busiest` counts each complainant once, and incidents that tie go by number, lowest first. All
those with "fewer than three" tie, so that the order doesn't give away which have one and which two.
In `list busiest after 100`, the number is a place in that order, and not an incident's.

### Sources
Two addresses match if they differ only in case, spacing, punctuation or a usual English abbreviation,
so `100 M. L. King Boulevard, Apt 2` matches `100 ML King Blvd #2`. Complaints whose addresses match
are one source if they're within 1,000 meters of each other, directly or through other complaints of
any age with that address. Since two sources may share an address, each line of `repeats` also gives
a position. Today's matching and today's `--threshold` apply to saved complaints too.

### Mending a complaint
`correct` takes several fields in any order, divided by `|`. Its reply begins with the complaint's
former line, so that a mistake can be put back, and that's the last time it's printed. A withdrawal,
or a new time or position, may split an incident, and the reply names the parts that are left. This
carries on from the session above.

    > correct 2 address 14 Oak St | kind party
    was complaint 2: 2020-01-01T23:40:00Z, voices at 16 Oak St (40.730900,-73.986200)
    OK corrected complaint 2 in incident 1
    > withdraw 1
    OK withdrew complaint 1, leaving incident 2
    > show 1
    complaint 1 was withdrawn, leaving incident 2
    OK
    > restore 1
    OK complaint 1 reopened incident 2

NOTES.md has the finer rules, such as how the parts are numbered.

## Limits
### Some honest reports are refused
To get one of these in, leave NAME blank.
- The caller's name may spell the street by chance. Carol Ross can report `12 Ross St`, but not
  `12 Cross St`.
- Only a simple street may share a word with the caller. Its name has to be one or two words after a
  house number, and end in Street, Avenue, Road, Boulevard, Drive, Lane, Place, Court, Square, Way,
  Park, Terrace, Highway, Parkway, Freeway, Expressway, Turnpike, Circle, Crescent, Alley, Plaza or
  Trail, or a short form such as Hwy. So Ann Lee can't report `12 Lee Loop`. Ann Lane can report
  `12 Oak Hill Lane`, but not `12 Oak Park Lane`, whose street seems to end at Park. Ann De Kalb can
  report `12 De Kalb Ave`, but not `12 DeKalb Ave`.
- No word may be shared if the address seems to have two streets, as `12 Lee Ave, 1 Oak Plaza` does,
  or if it's in the possessive, as in Ann Mark's `8 St Mark's Pl`.
- In Chinese, Japanese and Korean a name counts inside a longer word, so 王 小明 can't report
  `12 王府井大街`.

An address's own numbers can also look like a phone number, as in `204-1200 Oak St`. A blank name
doesn't help there, but a comma and a space do, as in `204, 1200 Oak St`.

### Some names and numbers get through
An address that's accepted is printed, so keeping these out is the job of whoever types it.
- Only the caller's own name is looked for, and not a nickname or a misspelling of it.
- A first name that's also a particle is missed, as in `per Del` from Del Smith. So are Di and Van.
- A name that reads as the street is missed, as in Ann Lee's `12 Broadway #3 Lees place`.
- Some other forms of a name are missed, such as `MrsLee` or `annl@x.com` from Ann Lee, and
  `the Joneses` from Ann Jones. A name is only divided where it's written apart, so `above 王` from
  王小明 is missed too.
- Someone else's number is missed if it's in parts, like `555, 0101`, or grouped like a house's, like
  `5550 101`, `555-01-02` or `2012 3456`. Even the caller's own is missed if it's spelled out, or is
  in signs such as `⑤`.
- A corrected address isn't compared with the caller, since the name isn't saved, and a refusal would
  confirm a guess at the number. So only a number that would be refused as someone else's is caught.
- A name that an earlier release saved in an address is still printed. So is the caller's own number
  if it was saved with a letter among its digits, as in `５５５ x ０１０１`.

### Counts can say something about callers
- Anyone who can file or move complaints can learn from the counts, since a complaint raises one only
  if its caller is new to that incident. So a report from a guessed number shows whether that number
  complained, and a move shows whether two complaints share a caller.
- "Fewer than three" doesn't stop this, since made-up callers can be added until a count appears. And
  an incident with `1 complaint` can only have one complainant.
- Complainants are told apart by the last seven digits of their numbers. So 212-555-0101 and
  718-555-0101 count as one, which can lower a count and an incident's place in `list busiest`.

### Addresses don't always match as they should
Different homes can match, so one may be flagged for the other's noise. The apartment `12 Oak St #E`
matches `12 Oak St East`, `12 E St` matches `12 East St`, and `2-12 Oak St` matches `Apt 2, 12 Oak St`.

Two spellings of one home may not match, so a repeat can be missed. `correct` can give such complaints
one spelling.
- `Apt 2` doesn't match `Apt No 2` or `Apt 02`, and `Apt B` doesn't match `Unit B`. `12½` doesn't match
  `12 1/2`, and `12` doesn't match the wide `１２`.
- `Oak Wood` doesn't match `Oakwood`, `Peña` doesn't match `Pena`, and an address that names its town
  doesn't match one that doesn't.
- Turkish `İ` and `ı` aren't paired with `i` and `I`. So `Atatürk Caddesi` doesn't match
  `ATATÜRK CADDESİ`, and `Işık` doesn't match `IŞIK`.
- In a row of single letters, a first N, S, E or W stays apart if a space follows, since it may be a
  compass point. So `N. M. L. King` matches `North ML King`, but `S. R. 9` doesn't match `S.R. 9` or
  `SR 9`.
- Letters that only periods divide are a word by themselves, and don't join the letter or compass point
  beside them. So `J. F.K.` matches `J FK` and not `JFK`, and `12A M.L. King` doesn't match
  `12A M. L. King`.
- An address that an earlier release saved with `�` stays as it is until staff correct it.

### Grouping and paging can surprise you
- A fraction of a second counts toward the gap, but isn't printed. So two complaints that are shown
  exactly an hour apart may be in different incidents, and putting back a time from a `was` line can
  leave an incident split.
- A new `--gap` or `--distance` doesn't by itself regroup the incidents that are already saved.
- A report that's sent twice is filed twice.
- The order of `list busiest` is worked out afresh for each page, so a change between two pages can
  repeat an incident or skip one.

### Some commands slow down with many complaints
- Filing takes longer the more complaints there are within the gap, across the whole city. It takes
  under a millisecond with 1,000, and about 10 ms with 30,000.
- `list`, `show` and `repeats` read every complaint, of any age, at the addresses that they cover. That
  took under 0.2 s with 60,000 at one address, and about as long for `repeats` over a whole city with
  300,000 from three years.
- Each page of `list busiest` also reads every complaint of every open incident. With 60,000
  complaints, a page took from about 0.05 s to 0.85 s, depending on how they were spread.
- Withdrawing or moving a complaint may measure every pair in its incident, and other clients wait
  meanwhile. At worst that took about 0.1 s with 5,000 complaints in the incident, and 7 s with 60,000.

## What's proved
The rules for grouping, counting and flagging are proved, and so is that the saved data says nothing
of who called but the counts. Reading names, numbers and addresses is only tested, as is most of each
reply's text. `stet prove` checks the proofs, and `stet test --scripts` runs the tests.

The proofs take the store library's word for its tables and indexes, and start from an empty store. A
complaint *stands* unless it's withdrawn. Two complaints are *near* if they're within the gap and
distance of each other.

### Every change
These hold for every change that the program can save, including any that's added later.
- Every complaint keeps its number and its caller. It's corrected, withdrawn or restored only if a
  client asked for that, and a correction changes just the fields that were given.
- Each complaint that stands is in exactly one incident. An incident is split only when one of its own
  complaints is withdrawn, or is given a time or a position.
- Two standing complaints share an incident exactly when they're near, or a chain of near ones joins
  them. So withdrawn complaints and replaced values make no difference to the groups. This holds as
  long as `--gap` and `--distance` have never been changed.
- A standing complaint in an open incident stays in an open one, unless a client asked to close that
  incident.
- A change that's refused alters nothing.
- The change is the one that a client's line was parsed as. Its `OK` is only made once the store has
  saved it.

### Each kind of change
- Filing merges just the incidents that have a complaint near the new one, and leaves the result open.
- Closing succeeds exactly for an open incident, and changes nothing else.
- Any complaint that stands can be withdrawn or corrected, and any that's withdrawn can be restored,
  as long as the command is well formed and the store can save it.
- A withdrawal divides the rest of its incident into just the groups that today's gap and distance
  join, each open or closed as the incident was, and touches no other. A part keeps the incident's
  number if it has that complaint, and otherwise takes its lowest complaint's.
- A restoration is a filing of the same complaint, under its own number.
- Correcting only an address or a kind changes no incident's members, number or status. After a new
  time or position, the complaint's incident is open, and every complaint outside it keeps its status.

### Counts, flags and `list busiest`
These cover only the complaints that stand.
- The count that's printed under an incident's number is that of its own different complainants if
  there are three or more, and otherwise it reads "fewer than three".
- Both forms of `list`, and `show` and `repeats`, print a flag only for a source whose incidents in
  the thirty days up to the request reach the threshold. A source's line in `show` is flagged whenever
  they do, and the search behind `repeats` misses no such source in the area.
- Complaints with matching addresses are one source exactly when they're within 1,000 meters, directly
  or through others with that address. Their age and the order of filing make no difference. So an
  incident at a distant building with the same address never counts toward a flag.
- The order of `list busiest` has every open incident exactly once, and no other. It goes by the count
  that's shown, most first, and then by number. The next 100 in that order are chosen for a page. If
  there are more, the page ends with the command for the next one, and otherwise with `OK`.

These proofs take it as given which addresses match, and which phone numbers are one complainant.
Deciding that is only tested, and a mistake there gives a wrong flag or count. They also stop at the
functions that write each line. It's only tested that a page prints just the incidents that were
chosen, in their order, and that no other text looks like a count or a flag.

### Who called
- Whoever made the complaints, `list`, `show` and `repeats` get the same answers from the saved data,
  apart from an incident's count.
- The order of `list busiest` depends only on which incidents are open and the counts that they show.
  So the order never tells one complainant from two.
- Whoever made this complaint or any earlier one, a `report`, `close`, `withdraw`, `restore` or
  `correct` has the same outcome, or is refused for the same reason once it's parsed.

These proofs don't cover what can be worked out from the counts, or a name or a number that's typed
into an address. They stop before the text of the replies and the log, and say nothing of how long a
reply takes. They cover only today's ways to read the data, so a new one needs its own proof in
src/privacy.stet.

## What's checked in other ways
**The compiler** checks that names and numbers are sealed as a line is parsed. Only src/callers.stet
can open them or read the digits that are saved, and it lends the name to src/names.stet. Only the
module src/incidents.stet can read the tables that say who made each complaint.

**Every write** is checked as it's saved, as well as by proof. No complaint may be lost, get another
caller, or change without being marked as corrected. Its incident has to exist, and may be split only
by a write that withdraws or corrects a complaint. An incident that gains a complaint has to be open,
unless such a write moved that from a closed one, and only incidents may be on the open list. Every
filing also checks that its number is unused.

**The rest is only tested.**
- Tests check that an address with the caller's name or a phone number is refused, within the limits
  above, and that no reply or log line repeats those from a refused request. Whole sessions are also
  played twice with different callers, and every reply and log line has to match but for the counts.
- They cover parsing, turning degrees into meters, and matching addresses and phone numbers. They check
  that an address is saved with every letter that was sent, or is refused, and that it's never logged.
- They cover an incident's links, which number is kept in a merge or a move, the incidents that a
  correction's reply names as merged or left, the order of `repeats` and that it lists a source once,
  and the rest of each reply's text.
- They check that saved data is upgraded, and that confirmed writes survive crashes, full disks and
  clients that act at once.
