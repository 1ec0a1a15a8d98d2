# Reviews

## 7 January 2027, at 08804ed
Four bugs, all in how an address's text is read. I found none in grouping, counting, `list busiest`
or saving. Everything below was seen on the built server, with the default options unless it says
otherwise.

### What I tried
- 7,560 random steps (reports, corrections, withdrawals, restorations, closings and kills), against a
  model that I wrote separately. Both forms of `list`, `show` and `repeats` matched it exactly.
- The edges of times, positions, page numbers and options, and about 140 odd names, phone numbers and
  pairs of addresses.
- A kill while 30 clients wrote, a line cut short, batches of lines, and replies sent back as commands.
- Data files that were cut, damaged, removed, replaced while in use or reached through a link, and
  data written by three earlier releases. No confirmed write was lost without a warning.
- 60,000 complaints in five layouts. The slowest page of `list busiest` took 0.84 s, with all of them
  at one address in two rows just over 1 km apart. Mending took at most 0.13 s in an incident of 5,000.

### Bugs
**1. A caller's name is printed if it follows an apartment number that's written with `#`.**

    report Ann Lee | 555-0101 | now | 40.73,-73.98 | 12 Broadway #3 Lee's place | music
    list

- Right: `ERR private`, which is what `12 Broadway Apt 3 Lee's place` gets. No reply may have a
  complainant's name (SPEC.md, rule 3). The exception is for a street after a house number, and #3 is
  an apartment's.
- Got: `OK complaint 1 opened incident 1`, and then
  `incident 1 (open): music at 12 Broadway #3 Lee's place`. `12 Broadway #3 Ann's place` and
  `12 Broadway Apt No. 3 Lee's place` are accepted too.

**2. A repeat source is missed if its address is typed with other spacing or another apostrophe.**
Report these at 40.73,-73.98, one, two and three days ago, and send `repeats 40.73,-73.98 100`:

    100 M.L. King Blvd
    100 M. L. King Blvd
    100 M.L. King Blvd

- Right: one repeat source with 3 incidents. NOTES.md says that addresses match if they differ only in
  spacing or punctuation. Its exception is a division within a word, but both forms already divide
  the initials with a period, and `N.W.` does match `N. W.`.
- Got: `OK no repeat sources in that area`. With the same spelling three times, it's flagged.
- `8 St Mark's Pl` likewise doesn't match `8 St Mark‘s Pl` (U+2018), or the same with `´`, `ʼ` or a
  backtick, though it matches `8 St Mark’s Pl` (U+2019).

**3. Someone else's phone number is accepted if its dashes are `ー` (U+30FC),** which is what the
hyphen key gives when typing Japanese. This is rare.

    report | 555-0101 | now | 40.73,-73.98 | 12 Oak St tel 03ー1234ー5678 | music

- Right: `ERR private`, as with `-`. The number is written in the usual way (rule 8).
- Got: `OK`, so it's filed as an address. So is one with `555ー0102`.

**4. A caller's own number that the first release saved is printed if there's a letter in it.** This is
rarer still. With a build of 9d67bca, report `1 Elm ５５５ x ０１０１` from 555-0101. Then open that data
with today's build, and send `list busiest`.

- Right: the digits are shown as `#`. NOTES.md says so of a caller's own number that an early release
  saved in another script's digits, and the releases since then refuse this report.
- Got: `music at 1 Elm ５５５ x ０１０１`.

### Known gaps that could hurt someone, for the owner to decide
- **Anyone who can connect can test whether a given number complained.** README.md gave this only for
  moving complaints, but reports are enough. With one real complaint from 555-0101 in an incident, I
  added two from made-up numbers. A report from 555-0100 then raised the count to 4. After withdrawing
  that, one from 555-0101 left it at 3. So the person complained about could check a neighbor's number.
- **"Fewer than three" often gives away the count.** Adding callers until a count appears tells one
  from two. And `1 complaint, complainants: fewer than three` can only be one, though rule 4 says that
  nothing in a reply tells one from two.
- **`list busiest` doesn't put two complainants ahead of one,** though the ticket asks for it. That's
  the open question in NOTES.md, and the two gaps above bear on it.
- **Names and numbers still get into addresses.** `correct 1 address 12 Oak St, per Ann Lee 5550 101`
  printed the caller's own name and number. Reports were accepted with `ask Ann Lee 555, 0102` from
  another caller, with someone else's `555-01-02` or `2012 3456`, with `MrsLee` or
  `12 Broadway Lee's place` from Ann Lee, and with `above the Joneses` from Ann Jones.
- **Two people whose numbers differ only in area code count as one.** Calls from 212-555-0101,
  718-555-0101 and 555-0102 read "fewer than three", which now also ranks that incident lower.
- **Closing an incident between two pages of `list busiest` skips another.** With 102 open, I read the
  first page and closed incident 1. The second page had only 102, so 101 was on neither.
- **Lowering `--distance` doesn't divide old incidents.** Two complaints 111 m apart stayed together
  after a restart with `--distance 10`.
- **A withdrawal or a move in an incident of 60,000 takes 7 s,** as README.md says.

## 7 January 2027, second review, at 083375d
Five more bugs: four in how text is read, and a rare one in putting back a corrected time. None is in
the grouping rule, counting, `list busiest` or saving. The code hasn't changed since the review above,
so its four bugs are still open. Everything below was seen on the built server, with the default
options unless it says otherwise.

### What I tried
- About 150 more names, addresses and pairs of addresses: other scripts, other encodings, and honest
  reports that ought to be accepted. Also telnet's negotiation, a byte order mark, and an HTTP request.
- 12 clients that withdrew, restored and moved complaints at once, over 300,000 times, through 24 kills.
  After each, every confirmed change was there, and the groups matched a separate model.
- SIGTERM, SIGINT and SIGHUP while 20 clients wrote, a limit on file size that was later lifted, a log
  that nobody read, and 900 connections of which 50 never read their replies. No confirmed write was
  lost, and none that got `ERR not_saved` was saved.
- A flag lapsing at 720 hours, and a time ahead of the clock beginning to count, while the server ran.
- 60,000 complaints with long addresses, or with one address across a region. A page of `list busiest`
  took at most 0.25 s, and 200 at once were all answered. After `--gap` and `--distance` were raised,
  merging 30,000 incidents took 1.9 s. With the defaults again, dividing them took 6.4 s.

### Bugs
**1. A caller's surname is printed if it's one character long,** as most Chinese and Korean ones are.

    report 王 小明 | 555-0101 | now | 40.73,-73.98 | 12 Oak St, above 王 | music
    list

- Right: `ERR private`, which is what `above Wang` gets from Wang Xiaoming. NOTES.md refuses any word
  of the name but a title, an initial or a particle, and 王 is a whole surname.
- Got: `OK complaint 1 opened incident 1`, and then `incident 1 (open): music at 12 Oak St, above 王`.
- After `12 Oak St`, these are printed too: `林さん宅` from `林 太郎`, `김 씨 집` from `김 민수`, and
  `झा जी का घर` from `रवि झा`. But `田中さん宅` from `田中 太郎` is refused.

**2. A line that isn't UTF-8 gets `OK`, but its letters are lost.** That gives wrong flags, and lets a
name through. No page tells a client which encoding to use. From a client that sends Windows-1251,
report these one, two and three days ago at longitude -73.98, and send `repeats 40.73,-73.98 1000`:

    Ленина 12    at latitude 40.730
    Мира 12      at latitude 40.733
    Гоголя 12    at latitude 40.736

- Right: each report is refused, since an address has to be printable text, or else it's kept as it was
  meant. Either way there's no repeat source, since each building had one incident (rule 5). In UTF-8
  there's none.
- Got: three `OK`s, and `repeat 1: ������ 12 (40.736000,-73.980000), 3 incidents in the last 30 days`.
  `list` flags all three, and no street's name can be read.
- In Windows-1252, `12 Peña St` is saved as `12 Pe�a St`. It doesn't match two reports of the same
  address in UTF-8, so that repeat source is missed.
- In Windows-1252, José Núñez's `12 Oak St, above Nunez` is accepted and printed. In UTF-8 it's refused.

**3. An honest report is refused if the caller's initial and surname happen to spell the street.**

    report Carol Ross | 555-0101 | now | 40.73,-73.98 | 12 Cross St | music

- Right: `OK`. The address has no word of her name, and README.md allows even that in a street's name.
  She can report `12 Ross St`, and Carol Cross can report `12 Cross St`.
- Got: `ERR private`. The complaint isn't filed until it's sent again with no name.
- So are Sarah Tate's `12 State St`, Beth Ridge's `12 Bridge St` and Greg Rand's `12 Grand St`.
- Two others that the rule about streets allows are refused. One is Ann Lane's `12 Oak Park Lane`, though
  `12 Oak Hill Lane` is accepted. The other is Ann De Kalb's `12 DeKalb Ave`, though `12 De Kalb Ave` is.

**4. A repeat source is missed if a Turkish address is once typed in capitals.** This is rare. Report
these at 40.73,-73.98, one, two and three days ago, and send `repeats 40.73,-73.98 100`:

    Atatürk Caddesi 12
    ATATÜRK CADDESİ 12
    Atatürk Caddesi 12

- Right: one repeat source with 3 incidents. NOTES.md says that addresses match if they differ only in case.
- Got: `OK no repeat sources in that area`. Nor does `12 Işık St` match `12 IŞIK ST`.

**5. Putting back a corrected time from its `was` line can leave an incident split.** This is rarer
still, since it needs two complaints within a second of the gap, and times with a fraction of a second.

    report | 555-0101 | 2027-01-06T22:00:00.9Z | 40.73,-73.98 | 12 Oak St | music
    report | 555-0101 | 2027-01-06T23:00:00.5Z | 40.73,-73.98 | 12 Oak St | music
    correct 1 time 2027-01-05T22:00:00Z
    correct 1 time 2027-01-06T22:00:00Z
    list

- Right: one incident, as before the mistake. The last correction gives the time that the first one's
  `was` line printed, and README.md says that line is there so that a mistake can be put back.
- Got: incidents 1 and 2, at the same spot, shown at `22:00:00Z` and `23:00:00Z`, which is within the gap.

Bug 1 of the first review isn't only about `#`. Ann Lee's `12 Broadway 2B Lee's place` and
`12 Broadway bldg 2 Lee's place` are accepted too.

### More known gaps that could hurt someone, for the owner to decide
- **Two different homes can count as one source,** so one is flagged for the other's noise. That follows
  from the rules for abbreviations and punctuation. Apartment `12 Oak St #E` matches `12 Oak St East`,
  `12 E St` matches `12 East St`, and the house `2-12 Oak St` matches `Apt 2, 12 Oak St`.
- **One home can count as two,** so a repeat is missed. `Apt 2` doesn't match `Apt No 2` or `Apt 02`,
  `12½` doesn't match `12 1/2`, and `12` doesn't match the wide `１２`.
- **A first name that's also a particle is let through.** `Del's flat` from Del Smith, `per Di` from
  Di Wang and `per Van` from Van Morrison were accepted after `12 Oak St`.
- **So are other forms of the caller's name or number:** `annl@x.com` and `leea@x.com` from Ann Lee,
  `田中さん宅` from `田中太郎` written with no space, and their own number as `⑤⑤⑤-⓪①⓪①`.
