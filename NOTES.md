# Notes

## Open questions about the spec
- **What is a sample worth if its place on the disc can't be known?** After a long silence, two
  reads can agree on the sound while nothing tells exactly where it lies. We took the cautious
  reading: such sound is recovered, but it's listed and isn't called verified.
- **What does the drive promise?** The spec invents it and gives no figures, so we chose them.
  README.md has them.

## Rules that must always hold
1. A sample is called verified only when two separate physical reads agree on it.
2. An answer from the drive's memory never counts as a read.
3. Silence, or repeating sound that fits in several places, is never used to line reads up.
4. Every sample that isn't verified is listed, at its exact position, and no other sample is.
5. No region of an aging disc is read more often than the retries allow.
6. Only a small window of the recording is held at once, however long it is.
7. Neither the disc nor an earlier recovery is ever overwritten.
