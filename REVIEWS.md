# Reviews

## 7 January 2027, at 08804ed
Four bugs, all in how an address's text is read. I found none in grouping, counting, `list busiest`
or saving. Everything below was seen on the built server, with the default options unless it says
otherwise.

### What I tried
- 7,560 random steps (reports, corrections, withdrawals, restorations, closings and kills), against a
  model that I wrote separately. Both forms of `list`, `show` and `repeats` matched it exactly.
- The edges of times, positions, page numbers and options, and about 140 odd names, phone numbers and
  pairs of addresses.
- A kill while 30 clients wrote, a line cut short, batches of lines, and replies sent back as commands.
- Data files that were cut, damaged, removed, replaced while in use or reached through a link, and
  data written by three earlier releases. No confirmed write was lost without a warning.
- 60,000 complaints in five layouts. The slowest page of `list busiest` took 0.84 s, with all of them
  at one address in two rows just over 1 km apart. Mending took at most 0.13 s in an incident of 5,000.

### Bugs
**1. A caller's name is printed if it follows an apartment number that's written with `#`.**

    report Ann Lee | 555-0101 | now | 40.73,-73.98 | 12 Broadway #3 Lee's place | music
    list

- Right: `ERR private`, which is what `12 Broadway Apt 3 Lee's place` gets. No reply may have a
  complainant's name (SPEC.md, rule 3). The exception is for a street after a house number, and #3 is
  an apartment's.
- Got: `OK complaint 1 opened incident 1`, and then
  `incident 1 (open): music at 12 Broadway #3 Lee's place`. `12 Broadway #3 Ann's place` and
  `12 Broadway Apt No. 3 Lee's place` are accepted too.

**2. A repeat source is missed if its address is typed with other spacing or another apostrophe.**
Report these at 40.73,-73.98, one, two and three days ago, and send `repeats 40.73,-73.98 100`:

    100 M.L. King Blvd
    100 M. L. King Blvd
    100 M.L. King Blvd

- Right: one repeat source with 3 incidents. NOTES.md says that addresses match if they differ only in
  spacing or punctuation. Its exception is a division within a word, but both forms already divide
  the initials with a period, and `N.W.` does match `N. W.`.
- Got: `OK no repeat sources in that area`. With the same spelling three times, it's flagged.
- `8 St Mark's Pl` likewise doesn't match `8 St Mark‘s Pl` (U+2018), or the same with `´`, `ʼ` or a
  backtick, though it matches `8 St Mark’s Pl` (U+2019).

**3. Someone else's phone number is accepted if its dashes are `ー` (U+30FC),** which is what the
hyphen key gives when typing Japanese. This is rare.

    report | 555-0101 | now | 40.73,-73.98 | 12 Oak St tel 03ー1234ー5678 | music

- Right: `ERR private`, as with `-`. The number is written in the usual way (rule 8).
- Got: `OK`, so it's filed as an address. So is one with `555ー0102`.

**4. A caller's own number that the first release saved is printed if there's a letter in it.** This is
rarer still. With a build of 9d67bca, report `1 Elm ５５５ x ０１０１` from 555-0101. Then open that data
with today's build, and send `list busiest`.

- Right: the digits are shown as `#`. NOTES.md says so of a caller's own number that an early release
  saved in another script's digits, and the releases since then refuse this report.
- Got: `music at 1 Elm ５５５ x ０１０１`.

### Known gaps that could hurt someone, for the owner to decide
- **Anyone who can connect can test whether a given number complained.** README.md gave this only for
  moving complaints, but reports are enough. With one real complaint from 555-0101 in an incident, I
  added two from made-up numbers. A report from 555-0100 then raised the count to 4. After withdrawing
  that, one from 555-0101 left it at 3. So the person complained about could check a neighbor's number.
- **"Fewer than three" often gives away the count.** Adding callers until a count appears tells one
  from two. And `1 complaint, complainants: fewer than three` can only be one, though rule 4 says that
  nothing in a reply tells one from two.
- **`list busiest` doesn't put two complainants ahead of one,** though the ticket asks for it. That's
  the open question in NOTES.md, and the two gaps above bear on it.
- **Names and numbers still get into addresses.** `correct 1 address 12 Oak St, per Ann Lee 5550 101`
  printed the caller's own name and number. Reports were accepted with `ask Ann Lee 555, 0102` from
  another caller, with someone else's `555-01-02` or `2012 3456`, with `MrsLee` or
  `12 Broadway Lee's place` from Ann Lee, and with `above the Joneses` from Ann Jones.
- **Two people whose numbers differ only in area code count as one.** Calls from 212-555-0101,
  718-555-0101 and 555-0102 read "fewer than three", which now also ranks that incident lower.
- **Closing an incident between two pages of `list busiest` skips another.** With 102 open, I read the
  first page and closed incident 1. The second page had only 102, so 101 was on neither.
- **Lowering `--distance` doesn't divide old incidents.** Two complaints 111 m apart stayed together
  after a restart with `--distance 10`.
- **A withdrawal or a move in an incident of 60,000 takes 7 s,** as README.md says.
