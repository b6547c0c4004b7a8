# Notes

## Open questions
- **Does "never exceed the allowance" hold even when the devices can't hear each other?** Taken as
  yes, with no help from the router. So each device starts the day with an equal part, which only it
  can spend or pass on. The price is that some may go unused: a laptop that closes without warning
  takes its part with it until it opens again or the day ends, and a device can't use the part of
  one that it never meets. A child who meets neither of two other devices gets a third of the
  allowance, so 45 GB at 30 GB a day takes five days and not two.
- **Should the house give up on a laptop that's gone for good?** Taken as no, since nobody can tell
  that it won't be back. A device that stays on goes on fetching for it, and keeps those pieces, so
  its spare space is no use to the others. With a 20 GB desktop tied up that way, two children got a
  15 GB game on day 6 and not by day 3, and 6.6 GB was fetched twice. It could stop after a day.
- **Should a device stop waiting for a neighbor when the wifi is very bad?** Taken as no: it doesn't
  fetch a piece that a neighbor offers. So the README's example takes 28 days with `--drop 90`, but
  only 7 with `--drop 100`, where everyone fetches alone. Giving up sooner would repeat more.
- **Is it better to wait for a sleeping device, or to fetch its pieces again?** A device waits if
  the holder is due back in time to copy them before either sleeps. Otherwise it fetches them again,
  last of all. It can only wait for pieces that it has heard of.
- **Should an unfinished piece survive a sudden shutdown?** Taken as no. If the files that fit come
  to over 2,000 times a device's part of the allowance, a piece takes it days to pay for. If it also
  shuts down on most days, its file may never get ready in practice, against rule 6. That goes for a
  small file too: at 1 GB a day, a 5 GB game beside another device's 20 TB archive had nothing after
  60 days. Rule 6 also needs an allowance of at least a byte for each device.
- **Who sleeps soonest when bedtimes tie?** Taken as all of them. A device that no other goes to bed
  before sends nothing that others have, while a child is copying the pieces that only it has.
  Whoever asked it for something else has to wait, even if another could have sent that. In
  one plan 250 MB of 500 MB was then fetched twice, and none with the bedtimes a minute apart.
- **What if a child's files don't all fit?** The device takes them in the order listed, and skips
  any that doesn't fit. The summary says so.

## What must always hold
1. The household never downloads more than the day's allowance, counting repeats.
2. No device works past its bedtime.
3. Pieces held only by the device that sleeps soonest are shared first.
4. A file is ready only when every byte is present and checked.
5. No device uses more than its free space, or throws away a piece of its own child's file.
6. Every file that fits gets ready in the end, despite dropped messages and sudden shutdowns, as
   long as its device keeps coming back.

## Other rules
- A run starts at midnight, and ends when every file that fits is ready or `--days` are up.
- Unused allowance doesn't carry over. Traffic inside the house is free.
- "Fetched twice" counts every byte that came down the line when it had come down before, so a third
  fetch counts again. Amounts are printed rounded down.
- Pieces are 50 MB. They're smaller on slow connections, or if a device's part of the allowance is
  less than that, and larger when there would be over 2,000. A file that fits nowhere doesn't count.
- An unfinished piece is kept over a bedtime, and lost in a sudden shutdown. Checked pieces survive.
  Closing a laptop that's asleep, or just as its hours begin, isn't a sudden shutdown.
- A copy from another device is lost if either goes off before it's done. A device doesn't ask for a
  piece that can't arrive before both bedtimes.
- A damaged piece is thrown away and got again. `--damage` applies inside and outside the house.
- A window can't begin and end at the same time, so `0:00-24:00` has to be written as `always`.
- A random shutdown lasts from a minute to an hour.
- A device that has just come on listens for ten seconds before it fetches.
- A device starts no new piece in its last five minutes (or the second half of a shorter stay) if
  another is staying up later. It passes on its allowance and its pieces instead.
- Two devices that are never on together for long enough to copy a piece don't wait or carry for
  each other.
- A device that falls silent in its hours is given 15 minutes before its pieces are fetched again.
  One that hasn't been heard for a day isn't waited for at all.
- A device fetches for another only if it has heard from it since coming on, or has itself been on
  since the run began. Until then it keeps an unfinished piece, and doesn't go on with it. It never
  knowingly repeats a piece for another.
- A carried piece, whole or unfinished, is kept until everyone it could be passed to has it, so a
  laptop that's gone for good ties up that spare space.
