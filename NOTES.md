# Notes

## Open questions
- **Does "never exceed the allowance" hold even when the devices can't hear each other?** Taken as
  yes, with no help from the router. The price is that a laptop which closes without warning takes
  its unspent part of today's allowance with it, until it opens again or the day ends.
- **Is it better to wait for a sleeping device, or to fetch its pieces again?** A device waits if
  the holder is due back before its own bedtime. Otherwise it fetches them again, last of all.
- **What if a child's files don't all fit?** The device takes them in the order listed, and skips
  any that doesn't fit. The summary says so.

## What must always hold
1. The household never downloads more than the day's allowance, counting repeats.
2. No device works past its bedtime.
3. Pieces held only by the device that sleeps soonest are shared first.
4. A file is ready only when every byte is present and checked.
5. No device uses more than its free space, or throws away a piece of its own child's file.
6. Every file that fits gets ready in the end, despite dropped messages and sudden shutdowns.
