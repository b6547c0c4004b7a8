# Reviews

## 2027-01-07, at c8d18ac

Four bugs, all seen in the built program. None breaks a proved claim.

What I tried:
- 3,000 generated plans with weekly hours, streams, closed lids and faults. "Streamed" matched a
  separate timetable, and in runs that finished, "Downloaded" was the files plus the stream and the
  repeats. Nothing panicked. Ten needed more days than I first gave them, and then finished.
- Odd names and numbers, bad and repeated `stream` lines, overlapping windows and `close` lines, and
  plans that were empty, cut short, piped in, linked, or the program's own output.
- Each fault at its limit, 20,000 files (11 s), 16 devices (7 s), and 1,000 days of a 9Gbit stream.

### Bugs, worst first

**1. A file is 15 hours late, for want of one piece that a sleeping laptop never finished.**

    allowance 30GB
    internet 20Mbit
    device ada free 100GB hours always
    device ben free 100GB hours 16:00-20:00
    file game 40GB for ada ben

- Right: ada is ready at about day 2 01:07. She has 15 GB to spend at midnight, and needs 10 GB.
  SPEC.md has devices take over from laptops that reach their bedtime. NOTES.md lets one wait for a
  sleeping holder, but nobody holds this piece. With no ben in the plan, it says day 2 01:06.
- Got: day 2 16:00, when ben wakes. She has 39.9 GB by 01:10, and then leaves the line idle.
- It's the same if ben doesn't want the file, or if he has lost the unfinished piece to
  `close ben day 1 19:59 until day 1 20:00`. A stream brings it on with allowance to spare: with
  `allowance 100GB`, `internet 6Mbit`, `stream 5Mbit hours 19:00-21:00` and a 55GB file, ada waits
  until day 2 16:00, and that day downloads 3.7 MB. Alone, she's ready on day 1 at 22:02.

**2. A device that's fetching alone doesn't get the line, if an idle one is on.**

    allowance 100GB
    internet 105Mbit
    stream 5Mbit hours 16:00-20:00
    device ada free 100GB hours 16:00-20:00
    device mum free 0B hours always
    file game 45GB for ada

- Right: about day 1 17:00, as it says without mum. The ticket and README.md have the devices that
  are fetching share what the stream leaves, and 45 GB at 100Mbit takes an hour.
- Got: day 1 17:30, though mum fetches and copies 0 B. A third of the line goes unused.
- It's the same with `internet 100Mbit` and no stream. With `internet 1Gbit` and no stream, six
  minutes' download takes 45, or 15 without mum.

**3. A file that fits never gets ready, outside both of README.md's limits on rule 6.**

    allowance 100GB
    internet 8Mbit
    stream 7.99Mbit hours 15:00-22:00
    device ada free 1GB hours 16:00-19:00
    device ben free 200GB hours 7:00-12:00
    file album 100MB for ada
    file game 100GB for ben

- Run with `--days 1000 --shutdowns 24`.
- Right: the album gets ready. The files come to under three times a device's part of the allowance,
  and the limit is 2,000 times. Without the file for ben, whom ada never meets, it's ready on day 9.
- Got: `not ready: has 0 B`, after ada has fetched 9.2 GB.
- It needs no stream. With the same options, the plan below leaves the game at 0 B after ada has
  fetched 839.7 GB. Its files are 400 times a part. Without the archive, it's ready on day 3.

      allowance 100GB
      internet 2Mbit
      device ada free 100GB hours 16:00-18:00
      device nas free 20TB hours always
      file game 5GB for ada
      file archive 20TB for nas

**4. With `--delay`, a laptop keeps a copy that it was closed in the middle of.**

    allowance 100GB
    internet 100kbit
    wifi 1Mbit
    device desktop free 100MB hours 12:00-19:20
    device ada free 100MB hours 19:00-20:00
    device ben free 200GB hours 7:00-8:00
    file album 100MB for desktop ada
    file game 200GB for ben
    close ada day 1 19:07 until day 1 19:08

- Run with `--days 1 --delay 600`.
- Right: ada's album isn't ready, as it says without `--delay`. NOTES.md has a copy lost if either
  device goes off before it's done. The album is one piece, which takes over 13 minutes to send, and
  the two are on together for 7 minutes and then 12.
- Got: ready on day 1 at 19:23, with 100.0 MB from the house.

### For the owner to decide

NOTES.md or README.md describes each of these, but they could hurt.

- **A desktop doesn't take over from a laptop that left with pieces.** Take `allowance 100GB`,
  `internet 10Mbit`, a 45GB file for ada (0:00-12:00) and ben (16:00-16:30), and an always-on desktop
  with 10GB free. With `close ada day 1 12:00`, ben is ready on day 20, and the desktop fetches
  nothing after day 1. If ada never comes on at all, it's day 4. NOTES.md says both that a device
  fetches no piece for another that it knows a device to have, and that it doesn't wait for a missing
  device's pieces. Which should win?
- **A minute's restart can cost a week.** Take `start mon`, `allowance 30GB`, `internet 8Mbit`, a
  45GB file for ben (`sat 10:00-12:00`), and an always-on desktop with 60GB free. He's ready on day 6,
  or on day 13 with `close desktop day 1 1:00 until day 1 1:01`. A device fetches only for those that
  it has heard from since coming on.
- **One heavy evening of television means no answer.** Take `start fri`, `allowance 10GB`,
  `internet 50Mbit`, `stream 15Mbit hours sat 19:00-21:00`, and a 15GB file for ada (16:00-18:00).
  The run is refused on day 2. With that stream every day, even a 1MB file is refused, though it
  could be ready three hours before the stream begins. With `allowance 13.5GB` it stays at 0 B. These
  are NOTES.md's open questions.
- **Already settled, and still so.** Bad wifi can be far slower than none: with a desktop to help, a
  50Mbit line and `wifi 1Mbit`, 40 minutes' download took 18 days. And README.md's 5 GB game beside a
  20 TB archive still has nothing after 60 days.

## 2027-01-07, second review, at 1dcc9d0

Four more bugs, all seen in the built program with no faults. None breaks a proved claim. The code
hasn't changed since the review above, so its four are still open.

What I tried:
- 4,600 generated plans with two windows a day, weekly hours, small disks, closed lids and faults,
  comparing each child's ready time with that child alone on an equal part of the allowance. Nothing
  panicked. Following up the worst delays gave bug 1 and two of the owner's questions below.
- 400 of those plans, which have no stream, against the program from before the ticket (b1ace18).
  The output was the same, and as fast.
- Changes that shouldn't matter, and didn't: `--story`, a `start` line with daily hours, and the same
  hours written as windows that touch or overlap.
- Copies inside the house at each wifi speed and beside a stream, carriers with tied bedtimes, and
  heavy drops and delays. 5,000 small files for three children, one of whom leaves, took 27 s, or
  58 s with `--story`.
- The review was interrupted after those, and they weren't run again. Every plan below was.
- 300 more plans, each with the devices reversed, ten times the allowance, an added desktop, and each
  message fault alone. Nothing panicked, and `--repeat` made no file later. That gave the last two
  questions below.
- A stream across Sunday's midnight, a run that ends in a day's last minute, and touching `close`
  lines. The totals and the story were right.

### Bugs, worst first

**1. A laptop that's on in the morning fetches nothing all evening, however large the allowance.**

    allowance 50GB
    internet 10Mbit
    device ada free 100GB hours 7:00-7:30 16:00-21:00
    device ben free 100GB hours 7:00-7:45
    file game 20GB for ada ben

- Right: ada is ready at about day 1 20:00. Her own part is 25 GB, and the game takes under four and
  a half of her five and a half hours. It says 19:56 without ben, and 19:58 if he too sleeps at 7:30.
- Got: day 7 07:03. She has 2.1 GB at 7:30 and still 2.1 GB at 21:00, and the house uses 3.3 GB of
  its 50 GB each day. NOTES.md has a device pass on its allowance at bedtime, but README.md says
  that it passes on "what it can't use". She can use hers that day, and ben can't.
- It's the same with `allowance 100TB`, or if ben doesn't want the game. If he sleeps at 7:31, it's
  day 9.

**2. A stream slows copies inside the house, even outside its hours.**

    allowance 100GB
    internet 6Mbit
    stream 5Mbit hours 19:00-21:00
    device desktop free 100GB hours always
    device ada free 100GB hours 19:00-20:00
    file game 15GB for desktop ada

- Right: ada is ready on day 1 at 19:27, as it says without the stream. The desktop has the whole
  game at 05:33 either way, and she fetches 0 B from outside. The ticket and README.md both say
  "Copies inside the house aren't slowed."
- Got: day 2 19:06. The copy takes 66 minutes instead of 27.
- Give ada 16:00-17:00, and add `device mum free 0B hours 19:00-21:00`. The stream then moves her from
  day 1 16:27 to day 2 16:06, though it's never on while she copies.

**3. A device never gets more than 200Mbit from another, whatever `wifi` says.**

    allowance 100GB
    internet 20Mbit
    wifi 1Gbit
    device desktop free 100GB hours always
    device ada free 100GB hours 16:00-16:15
    file game 45GB for ada

- Right: about day 1 16:06. The desktop has it all by then, README.md says that `wifi` is how fast
  each device sends to another, and 45 GB at 1Gbit takes six minutes.
- Got: day 3 16:00, after 30 minutes of copying. It's the same at 400Mbit and at 10Gbit. At
  README.md's `wifi 200Mbit`, 30 minutes' copying takes 45.

**4. Another device's huge file stops two devices from sharing a small one.**

    allowance 100GB
    internet 10Mbit
    device ada free 100GB hours 16:00-16:10
    device desktop free 100GB hours always
    device nas free 20TB hours 1:00-5:00
    file film 5GB for ada
    file archive 20TB for nas

- Right: ada is ready on day 1, as she is without the archive (16:08). The film is listed first, the
  desktop has room to carry it, and all of it copies in under seven of her ten minutes.
- Got: day 14 16:05, with 0 B from the house. The desktop fetches only the archive.
- If the desktop wants the film too, she copies it by day 1 16:06, so there is time. But she fetches
  243.7 MB of it from outside meanwhile, and NOTES.md says that a device doesn't fetch a piece that a
  neighbor offers.

### For the owner to decide

Each of these could be meant, but they could hurt.

- **A device carries nothing from one that stays up as late as it does.** Take `allowance 100GB`,
  `internet 10Mbit`, a 25GB file for ada (10:00-20:00) and ben (7:00-8:00), and a desktop with 100GB
  free (7:00-8:00 16:00-20:00). It sits beside ada's whole copy for four hours a day, and takes none
  of it for ben. He's ready on day 6, and all 25 GB is fetched twice. If the desktop sleeps at 20:01,
  it's day 2 and 4.3 GB. README.md says only that spare space carries pieces for those who are
  asleep, and NOTES.md doesn't give this rule.
- **A child's small file waits for all of another child's large one.** Take `allowance 5GB`,
  `internet 20Mbit`, ada and ben (both 100GB free, 16:00-19:00), a 45GB game for ben, and then 10MB of
  homework for ada. She spends her own part on his game, and has her homework on day 10. With only
  10MB free, she has it on day 1. README.md does say that earlier files are fetched first.
- **A device stops early to hand over to one that can't help.** Take `start sat`, `allowance 100GB`,
  `internet 10Mbit`, and a 4.2GB file for ada (`sat 10:00-11:00`). She's ready on day 1, or on day 8
  with `device mum free 0B hours 10:54-22:00`. That's NOTES.md's rule on the last five minutes.
- **Taking over from a closed laptop stops at that laptop's bedtime.** Take `allowance 100GB`,
  `internet 20Mbit`, a 15GB file for ada (9:00-21:00) and ben (7:00-10:00 19:00-21:00), and
  `close ben day 1 9:02`. After NOTES.md's 15 minutes she could be ready at about 10:50, but it says
  20:04. If he closes at 8:59, it's 10:40. NOTES.md also has her wait for a sleeping holder. Should
  she, when he has already fallen silent?
- **A child's first file is copied last, because another child has it too.** Take `allowance 100GB`,
  `internet 20Mbit`, an always-on desktop with 100GB free, ben (1GB free, 15:00-21:00) and ada (100GB
  free, 16:00-16:30). List a 1GB film for ada and ben, and then a 60GB game for ada. She has the film
  on day 4 at 16:08, after the game. Without ben it's day 1 16:01. Rule 3 doesn't call for that, since
  the desktop never sleeps. README.md promises the order of files only for fetching.
- **A few seconds' delay costs days.** Take `allowance 100GB`, `internet 20Mbit`, the same desktop, and
  a 15GB file for ada (100GB free, 16:00-16:30). She's ready on day 1, or on day 2 with README.md's
  `--delay 3`, day 3 with `--delay 10` and day 10 with `--delay 60`. No message is lost. NOTES.md
  says only that very bad wifi can be slower than none.
