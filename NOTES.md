# Notes

## Open questions
- **Does a device need a piece from one that it can't copy from?** Taken as no. Two devices may hear
  each other and yet never be on together for long enough to copy a piece. Then neither keeps a
  piece for the other, despite rule 7, since it would fill that room for good and never be sent.

## What must always hold
1. However the allowance is split, the household never downloads more than it in a day, counting
   repeats.
2. No device works past its bedtime.
3. Pieces held only by the device that sleeps soonest are shared first.
4. A file is ready only when every byte is present and checked.
5. No device uses more than its free space, or throws away a checked piece of its own child's file.
6. Every file that fits gets ready in the end, despite dropped messages and sudden shutdowns, as
   long as its device keeps coming back, even if it was missing. README.md gives two limits on this.
7. No device lets go of a checked piece that it knows is needed by a device that isn't missing.

## Other rules
### The allowance
- It's a hard limit, with no help from the router, even where some goes unused. Each device's part
  is its alone to spend or pass on. So a laptop that's closed or missing still holds its part, and a
  device can't use the part of one that it never meets.
- A bystander is a device that keeps no file (it wants none, or none fits), and whose hours overlap
  those of no device that keeps one. Hours that only touch don't overlap, and `close` lines don't
  count. It still has its rows in the summary.
- A bystander starts each day with no allowance. The others split all of it equally, and the first
  of them gets any remainder.
- Unused allowance doesn't carry over. Traffic inside the house is free.

### Missing devices
- A device takes another as missing once it hasn't heard from it for 24 hours, counted from the
  start of the run if it never has. Any message from it ends that.
- It fetches and rescues nothing that only missing devices need, and stops even in the middle of a
  piece. Nor does it wait for a missing device's pieces.
- It keeps what it already carries for them, whole or unfinished, until it needs that room for a
  piece that a device which isn't missing needs: when the first bytes come from outside, or a sound
  copy arrives. Then it lets go of as few pieces as it can, even a last copy. Fetching one again
  counts as fetched twice.

### The rest
- A run starts at midnight, and ends when every file that fits is ready or `--days` are up. If no
  device keeps a file, it ends at once.
- A device takes its child's files in the order listed, and skips any that doesn't fit. The summary
  says so.
- "Delivered" includes the checked part of a file that isn't ready. "Damaged pieces" includes those
  fetched for another device.
- "Fetched twice" counts every byte that came down the line when it had come down before, so a third
  fetch counts again. Amounts are printed rounded down.
- Pieces are 50 MB. They're smaller on slow connections, or if a device's part of the allowance is
  less than that, and larger when there would be over 2,000. Bystanders don't count, and nor does a
  file that fits nowhere.
- An unfinished piece is kept over a bedtime, and lost in a sudden shutdown. Checked pieces survive.
  Closing a laptop that's asleep, or just as its hours begin, isn't a sudden shutdown.
- A copy from another device is lost if either goes off before it's done. A device doesn't ask for a
  piece that can't arrive before both bedtimes.
- A damaged piece is thrown away and got again. `--damage` applies inside and outside the house.
- The window `0:00-24:00` means `always`, alone or among others. One that begins and ends at the
  same time, as `7:00-7:00` and `0:00-0:00` do, is refused.
- A random shutdown lasts from a minute to an hour.
- A device that has just come on listens for ten seconds before it fetches.
- A device starts no new piece in its last five minutes (or the second half of a shorter stay) if
  another is staying up later. It passes on its allowance and its pieces instead.
- Two devices that are never on together for long enough to copy a piece don't wait or carry for
  each other.
- A device that falls silent in its hours is given 15 minutes before its pieces are fetched again.
- A device doesn't fetch a piece that a neighbor offers, however bad the wifi is. So very bad wifi
  can be slower than none.
- A device waits for a sleeping holder that's due back in time to copy its pieces before either
  sleeps. Otherwise it fetches them again, last of all. It only waits for pieces that it's heard of.
- When bedtimes tie, all of those devices sleep soonest. Such a device sends nothing that others
  have while a child is copying the pieces that only it has, even if that leads to repeats.
- A device fetches for another only if it has heard from it since coming on, or has itself been on
  since the run began. Until then it keeps an unfinished piece, and doesn't go on with it. It
  fetches no piece for another that it knows a device to have.
- A carried piece, whole or unfinished, is let go once everyone it could be passed to has it.
