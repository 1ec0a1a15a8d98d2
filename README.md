# Noise complaint incident clusterer

A line server for a city's noise office. It groups complaints that are close in time and place into
incidents, links the incidents at one address, and flags repeat sources. It never shows who called.

## Running it

    stet build
    tmp/main --listen 127.0.0.1:7400

| Option | Default | Meaning |
|-|-|-|
| `--gap` | `1h` | the longest time between two complaints that are grouped |
| `--distance` | `150` | the most meters between them |
| `--threshold` | `3` | how many incidents in thirty days make a source a repeat |
| `--data` | `data` | the folder where complaints are saved |

There's no sign-in or encryption, so listen only where the office alone can connect. A caller's name
isn't saved, but the last seven digits of their number are, so keep the data folder private.

## Using it
Connect with any line client, such as `nc` or `telnet`. The last line of a reply begins with `OK` or
`ERR`. A write is on disk before its `OK`, and a report that's sent twice is filed twice.

| Command | What it does |
|-|-|
| `report NAME \| PHONE \| TIME \| LAT,LON \| ADDRESS \| KIND` | files a complaint |
| `list` | lists the open incidents |
| `show N` | shows incident N, or the one that has complaint N |
| `close N` | closes incident N, until another complaint joins it |
| `repeats LAT,LON METERS` | lists the repeat sources in that circle, with the most incidents first |
| `help`, `quit` | |

NAME may be blank. TIME is `now`, or like `2027-01-06T23:10:00-05:00`. The position and the address
are those of the noise. KIND is `music`, `party`, `voices`, `animal`, `construction`, `machinery`,
`vehicle`, `alarm` or `other`. An incident has the number of the complaint that opened it, and a
complaint that's near several incidents merges them. A listing stops after 100 items, and its `OK`
line then gives the command for the next page.

This session was on 7 January 2027. `>` marks what was typed.

    > report Ann Lee | 555-0101 | 2027-01-01T23:10:00Z | 40.7306,-73.9866 | 12 Oak St | party
    OK complaint 1 opened incident 1
    > report Ann Lee | 555-0101 | 2027-01-03T22:00:00Z | 40.7306,-73.9866 | 12 Oak Street | music
    OK complaint 2 opened incident 2
    > report Bo Diaz | 555-0102 | 2027-01-05T23:00:00Z | 40.7306,-73.9866 | 12 Oak St | music
    OK complaint 3 opened incident 3
    > report Cy Wu | 555-0103 | 2027-01-05T23:40:00Z | 40.7309,-73.9862 | 16 Oak St | voices
    OK complaint 4 joined incident 3
    > show 3
    incident 3 (open): music, voices at 12 Oak St and 1 other address
      2027-01-05T23:00:00Z to 2027-01-05T23:40:00Z, 2 complaints, complainants: fewer than three
      complaint 3: 2027-01-05T23:00:00Z, music at 12 Oak St (40.730600,-73.986600)
      complaint 4: 2027-01-05T23:40:00Z, voices at 16 Oak St (40.730900,-73.986200)
      repeat source: 12 Oak St, 3 incidents in the last 30 days, linked to 1, 2
      source: 16 Oak St, 1 incident in the last 30 days
    OK
    > repeats 40.73,-73.99 1000
    repeat 1: 12 Oak St, 3 incidents in the last 30 days
    OK
    > close 3
    OK closed incident 3

## What's proved
These take the store library's word for its tables and indexes.
- Filing adds the complaint to exactly one incident, and loses no other complaint. It merges just
  the incidents that have a complaint within the gap and distance of it.
- As long as the gap and distance stay the same, a complaint that shares its incident is within them
  of another in it, and two complaints that are that close always share one.
- Filing leaves its incident open, and takes off the open list only those that were merged into it.
  Closing succeeds exactly for an open incident, and changes nothing else.
- Counting a list of complainants gives a number exactly when three or more are different.
- A source counts as a repeat exactly when the incidents that named it in the last thirty days reach
  the threshold.

## What's checked in other ways
- **By the compiler:** names and numbers are sealed as a line is parsed, and only src/callers.stet can
  look inside them or at the digits that are saved.
- **On every write:** no saved complaint is changed or removed, apart from moving to another incident.
- **Only tested:** parsing, turning degrees into meters, matching addresses and phone numbers, finding
  the sources in an area, and that each reply prints the right complaints, count and flags. So is
  that no reply or log line repeats a name or a number from the request, and that confirmed writes
  survive crashes, full disks and clients that act at once.

Filing takes longer the more complaints there are within the gap, across the whole city. It's under
a millisecond with 1,000, and about 10 ms with 30,000.
