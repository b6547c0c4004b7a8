# Notes

## What must always hold
1. However the allowance is split, the household never downloads more than it in a day, counting
   repeats and what's streamed.
2. No device works past its bedtime, or outside the hours that the plan gives it for that day.
3. Pieces held only by the device that sleeps soonest are shared first.
4. A file is ready only when every byte is present and checked.
5. No device uses more than its free space, or throws away a checked piece of its own child's file.
6. Every file that fits gets ready in the end, despite dropped messages and sudden shutdowns, as
   long as its device keeps coming back, even if it was missing or is on one day a week. Another
   device's large file doesn't keep a small one from it. README.md gives the limits on this.
7. No device lets go of a checked piece that it knows is needed by a device that isn't missing,
   unless the two are never on together for long enough to copy a piece.
8. If no message is lost or late, two devices that meet every week and are on whenever their hours
   allow never take each other as missing.
9. In every run, the stream gets its full speed in all of its hours, and the stream and the devices
   together never take more than the line's speed.
10. No device sends faster than `wifi`, over all its askers together.
11. With no faults, no child is kept waiting for a piece that a device with nothing else to send
    could give. Unless a third device is sending to that child, the copy takes its size divided by
    `wifi`, plus at most 2% and 15 seconds, whatever the size of the pieces. Rule 3 comes first, and
    README.md gives the limits on this.

## Other rules
### Hours
- Bedtime is when a device's hours next end, even days away. One that's always on sleeps last.
- Days are written in lower case. A day word may name a day twice, as `mon-wed,tue` does.
- `0:00-24:00` may stand among other windows, but `always` may do so only after a day word. A window
  that begins and ends at the same time, as `7:00-7:00` and `0:00-0:00` do, is refused.
- Whether two devices are ever on together, and for how long, goes by their hours over the whole
  week, whatever `close` lines there are. Hours that only touch don't overlap, and nor do the same
  clock times on different days.

### The allowance
- It's a hard limit, with no help from the router, even where some goes unused, and none carries
  over. Each device's part is its alone to spend or pass on. So a laptop that's closed or missing
  still holds its part, and a device can't use the part of one that it never meets.
- The television comes first. All that it will take between a day's midnights is set aside, even if
  the run ends before it begins, so a stream that takes exactly the allowance leaves the devices
  nothing. If it needs more, only a run that gets as far as the second in which it would go over is
  refused, with exit code 2 and no summary. The story says that the allowance is used up when the
  meter reaches it, so with streaming still to come, the devices stop before that.
- Even the end of last night's window earns a device a part of that day's allowance. The first
  device with a part gets any remainder.
- At a bedtime, a device that's due on again before midnight keeps what it could use then, unless
  the taker will still be on when it's back. It passes on the rest. What it could use is what it
  will have left to fetch, for itself or for those who'll be on with it, up to what the line can
  bring in its hours beside the stream. If the taker already has more than all the others have time
  to fetch, only that second limit counts, which leaves room for repeats.

### Pieces
- A file's pieces have the house's size, unless a device that keeps it needs a smaller one.
  Bystanders don't count, and nor does a day when nobody has a part of the allowance, or a file that
  fits nowhere.
  - The house's size is the least of 50 MB, a minute of the line, ten seconds of the wifi and the
    week's smallest equal part. It's larger if there would be over 2,000 pieces.
  - Each device that keeps files has an equal share of 2,000 pieces. While that lasts, its smallest
    files get its *safe* size: the least of two minutes of the line, ten minutes of the wifi and its
    part on its best day. Its other files get the total of its own files divided by its share, if
    that's larger.
  - The line's speed, for a device that's on during the stream and never on for five minutes without
    it, is what the stream leaves. For the house, it's the slowest device's.
- An unfinished piece is kept over a bedtime, and lost in a sudden shutdown. Checked pieces survive.
  Closing a laptop that's asleep, or just as its hours begin, isn't a sudden shutdown.
- A damaged piece is thrown away and got again. `--damage` applies inside and outside the house.

### Fetching
- A device takes its child's files in the order listed, and skips any that doesn't fit. The summary
  says so.
- It gets its own files before any piece for another that's larger than both a safe one and those of
  its most finely cut file, even if that other's file is listed first.
- A device that has just come on listens for ten seconds before it fetches.
- It starts no new piece in its last five minutes (or the second half of a shorter stay) if another
  is staying up later. It passes on its allowance and its pieces instead.
- It waits for pieces that it's heard of, if their holder fell silent in its hours under 15 minutes
  ago. It also waits for a sleeping holder that isn't missing, and is due back within 24 hours and
  in time to copy them before either sleeps, but not for a piece that the holder took to bed
  unfinished. Otherwise it fetches them again for its own child, last of all, from the first byte.
- It fetches for another only if it has heard from it since coming on, or has itself been on since
  the run began. Until then it keeps an unfinished piece, and doesn't go on with it. It fetches no
  piece for another that it knows a device to have.

### Copies inside the house
- A device that's only receiving or fetching is free to send, and so is one that has finished its
  other sending. Waiting for a busy device doesn't count as copying with it.
- A device's *main request* goes to the holder of its most urgent piece that has the shortest queue.
  It stays with that holder until another's queue is shorter, even if the other stays up later.
- If that holder is busy with another, or the request is under five seconds' worth, the device keeps
  its place there and also asks free devices for pieces of its own files. So a child may receive
  from several at once, and faster than `wifi`. A sender serves such a *request for help* only while
  no other device has a main request with it, unless it alone has the piece.
- Pieces to carry for another are only in main requests. That copy keeps to rule 11's time if
  neither device is asking or sending to a third.
- In its first five seconds a device asks each holder for a piece at a time, since it may not have
  heard yet from the one that sleeps soonest.
- When bedtimes tie, all of those devices sleep soonest. Such a device sends nothing that others
  have while a child is copying the pieces that only it has, even if that leads to repeats.
- A copy is lost if either device goes off before it's done. So a device doesn't ask for a piece
  that can't arrive before both bedtimes. Even between two that are always on, a piece isn't copied
  if that would take over a week, or over a day in a plan with no `start` line.
- A sender gives up a piece that can no longer arrive in time, that it has let go, or that the asker
  has or is getting from another. That isn't counted as "Passed on".

### Carrying, and missing devices
- Two devices that are never on together for long enough to copy the house's largest piece don't
  wait or carry for each other.
- A carried piece, whole or unfinished, is let go once everyone it could be passed to has it.
- A device takes another as missing after a silence of the fewest whole days longer than the longest
  gap between the times when both are in their hours. So a gap of exactly 24 hours makes it two
  days. It's 24 hours if they're never on together, or always are. The silence counts from the start
  of the run if it has never heard from the other, and any message ends it.
- It fetches and rescues nothing that only missing devices need, and stops even in the middle of a
  piece. It keeps what it already carries for them, whole or unfinished, until it needs that room
  for a piece that a device which isn't missing needs: when the first bytes come from outside, or a
  sound copy arrives. Then it lets go of as few pieces as it can, even a last copy.

### The run and its summary
- A run starts at midnight, and ends when every file that fits is ready or `--days` are up. If no
  device keeps a file, it ends at once.
- A random shutdown lasts from a minute to an hour.
- "Delivered" includes the checked part of a file that isn't ready. "Damaged pieces" includes those
  fetched for another device.
- "Fetched twice" counts every byte that came down the line when it had come down before, even in a
  piece that was let go, so a third fetch counts again. Amounts are printed rounded down.
