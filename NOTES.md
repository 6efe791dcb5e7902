# Notes

## Open questions about the spec
- **Which direction is "the connection"?** A speed is taken to be one person's download, and a
  meeting to be what that person receives. Their own camera and microphone aren't counted.
- **What is a stream's overhead?** It's taken to be a fixed number of kbit/s for each copy of the
  stream that's sent, entered for each frame or packet rate. A dropped stream has none.
- **May a replay stay below the first rung that fits?** Separate thresholds for stepping down and
  back up only make sense if it may. So it may wait before it climbs, but it never stays on a rung
  that doesn't fit. The changes that the ladder makes with no waiting are counted beside it.

## Rules that must always hold
1. At each speed, the ladder stops at the first rung whose total fits, or reports that none does.
2. Going down a rung never raises any stream's quality.
3. A total includes every stream and its overhead exactly once.
4. A replayed call never uses more than the connection has, and is never cut off while a rung fits.
5. The thresholds that I save are the ones that were replayed, for the ladder that's saved with them.
6. What I saved comes back as I left it, and a file that can't be understood is never overwritten.
