# Reviews

## 2027-01-07, at c8d18ac

Four bugs, all seen in the built program. None breaks a proved claim.

What I tried:
- 3,000 generated plans with weekly hours, streams, closed lids and faults. "Streamed" matched a
  separate timetable, and in runs that finished, "Downloaded" was the files plus the stream and the
  repeats. Nothing panicked. Ten needed more days than I first gave them, and then finished.
- Odd names and numbers, bad and repeated `stream` lines, overlapping windows and `close` lines, and
  plans that were empty, cut short, piped in, linked, or the program's own output.
- Each fault at its limit, 20,000 files (11 s), 16 devices (7 s), and 1,000 days of a 9Gbit stream.

### Bugs, worst first

**1. A file is 15 hours late, for want of one piece that a sleeping laptop never finished.**

    allowance 30GB
    internet 20Mbit
    device ada free 100GB hours always
    device ben free 100GB hours 16:00-20:00
    file game 40GB for ada ben

- Right: ada is ready at about day 2 01:07. She has 15 GB to spend at midnight, and needs 10 GB.
  SPEC.md has devices take over from laptops that reach their bedtime. NOTES.md lets one wait for a
  sleeping holder, but nobody holds this piece. With no ben in the plan, it says day 2 01:06.
- Got: day 2 16:00, when ben wakes. She has 39.9 GB by 01:10, and then leaves the line idle.
- It's the same if ben doesn't want the file, or if he has lost the unfinished piece to
  `close ben day 1 19:59 until day 1 20:00`. A stream brings it on with allowance to spare: with
  `allowance 100GB`, `internet 6Mbit`, `stream 5Mbit hours 19:00-21:00` and a 55GB file, ada waits
  until day 2 16:00, and that day downloads 3.7 MB. Alone, she's ready on day 1 at 22:02.

**2. A device that's fetching alone doesn't get the line, if an idle one is on.**

    allowance 100GB
    internet 105Mbit
    stream 5Mbit hours 16:00-20:00
    device ada free 100GB hours 16:00-20:00
    device mum free 0B hours always
    file game 45GB for ada

- Right: about day 1 17:00, as it says without mum. The ticket and README.md have the devices that
  are fetching share what the stream leaves, and 45 GB at 100Mbit takes an hour.
- Got: day 1 17:30, though mum fetches and copies 0 B. A third of the line goes unused.
- It's the same with `internet 100Mbit` and no stream. With `internet 1Gbit` and no stream, six
  minutes' download takes 45, or 15 without mum.

**3. A file that fits never gets ready, outside both of README.md's limits on rule 6.**

    allowance 100GB
    internet 8Mbit
    stream 7.99Mbit hours 15:00-22:00
    device ada free 1GB hours 16:00-19:00
    device ben free 200GB hours 7:00-12:00
    file album 100MB for ada
    file game 100GB for ben

- Run with `--days 1000 --shutdowns 24`.
- Right: the album gets ready. The files come to under three times a device's part of the allowance,
  and the limit is 2,000 times. Without the file for ben, whom ada never meets, it's ready on day 9.
- Got: `not ready: has 0 B`, after ada has fetched 9.2 GB.
- It needs no stream. With the same options, the plan below leaves the game at 0 B after ada has
  fetched 839.7 GB. Its files are 400 times a part. Without the archive, it's ready on day 3.

      allowance 100GB
      internet 2Mbit
      device ada free 100GB hours 16:00-18:00
      device nas free 20TB hours always
      file game 5GB for ada
      file archive 20TB for nas

**4. With `--delay`, a laptop keeps a copy that it was closed in the middle of.**

    allowance 100GB
    internet 100kbit
    wifi 1Mbit
    device desktop free 100MB hours 12:00-19:20
    device ada free 100MB hours 19:00-20:00
    device ben free 200GB hours 7:00-8:00
    file album 100MB for desktop ada
    file game 200GB for ben
    close ada day 1 19:07 until day 1 19:08

- Run with `--days 1 --delay 600`.
- Right: ada's album isn't ready, as it says without `--delay`. NOTES.md has a copy lost if either
  device goes off before it's done. The album is one piece, which takes over 13 minutes to send, and
  the two are on together for 7 minutes and then 12.
- Got: ready on day 1 at 19:23, with 100.0 MB from the house.

### For the owner to decide

NOTES.md or README.md describes each of these, but they could hurt.

- **A desktop doesn't take over from a laptop that left with pieces.** Take `allowance 100GB`,
  `internet 10Mbit`, a 45GB file for ada (0:00-12:00) and ben (16:00-16:30), and an always-on desktop
  with 10GB free. With `close ada day 1 12:00`, ben is ready on day 20, and the desktop fetches
  nothing after day 1. If ada never comes on at all, it's day 4. NOTES.md says both that a device
  fetches no piece for another that it knows a device to have, and that it doesn't wait for a missing
  device's pieces. Which should win?
- **A minute's restart can cost a week.** Take `start mon`, `allowance 30GB`, `internet 8Mbit`, a
  45GB file for ben (`sat 10:00-12:00`), and an always-on desktop with 60GB free. He's ready on day 6,
  or on day 13 with `close desktop day 1 1:00 until day 1 1:01`. A device fetches only for those that
  it has heard from since coming on.
- **One heavy evening of television means no answer.** Take `start fri`, `allowance 10GB`,
  `internet 50Mbit`, `stream 15Mbit hours sat 19:00-21:00`, and a 15GB file for ada (16:00-18:00).
  The run is refused on day 2. With that stream every day, even a 1MB file is refused, though it
  could be ready three hours before the stream begins. With `allowance 13.5GB` it stays at 0 B. These
  are NOTES.md's open questions.
- **Already settled, and still so.** Bad wifi can be far slower than none: with a desktop to help, a
  50Mbit line and `wifi 1Mbit`, 40 minutes' download took 18 days. And README.md's 5 GB game beside a
  20 TB archive still has nothing after 60 days.
