# Notes

## Open questions
- **Does the source number its records, and can it send them again?** SPEC.md doesn't say. The
  recorder takes it that it does both, since nothing else tells a resent record from a new one after
  a crash.
- **Are the lengths of sections known in advance?** They're taken to be unknown, so the recorder
  judges the next section by the ones that it has just seen.

## Rules that must always hold
1. A record that was reported as saved is never lost, whenever the recorder is killed or the power
   fails.
2. Every record belongs to exactly one drive, even if the crash came during a handoff.
3. A sealed drive can be interpreted without any other.
4. A sealed drive is never written again.
5. There's always room for the closing index, and no drive goes over its size.
6. Joining a complete set gives every record exactly once, in order.
7. A set that isn't complete never passes for complete, and what it lacks is named by distance.
