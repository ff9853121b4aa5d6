# Notes

## Open questions

- **Which protocol?** SPEC.md names none. A wrapping event count with the five latest events is how
  a ccTalk bill validator answers, so the program reads ccTalk. No real device or capture was at
  hand, so try one before trusting the totals.
- **How is the exchange saved, and where does a bag begin?** SPEC.md doesn't say. The program reads
  text with one frame on each line, and a `bag NAME` line begins a bag.
- **Does the device empty its list of events when it restarts?** The program assumes so. That's how
  it finds a restart when no poll caught the count at 0.

## Rules that must always hold

1. A note is credited once, however many replies repeat it.
2. A note is credited only after it's stacked, and never while it's held or once it's returned.
3. A note is worth exactly what the device said, in whole cents. No value is guessed.
4. If the count advances beyond the events shown, I'm told how many are missing.
5. A restart never counts as a wraparound.
6. A damaged frame never adds to a total.
