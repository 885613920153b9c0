# Notes

## Open questions about the spec
- **How do the shop's machines talk?** SPEC.md names no controller, so the keeper has a small
  protocol of its own. A real machine needs an adapter for it.
- **If no workpiece can be finished, should a machine stand still?** We assume not. It prefers a
  piece that the remaining tools can finish, and failing that does any next operation that they can.
- **Does a reading of high motor load mean a break?** We assume that it may. The cut is stopped,
  even in a finishing pass, the piece is suspect, and the cutter isn't used again.
- **Should a finishing pass be stopped if a heavy load uses up its cutter partway?** We assume not,
  since a stop marks the surface. The pass runs to its end, and the piece is then suspect.

## Rules that must always hold
1. A finishing pass starts only with a cutter that has enough rated life for all of it.
2. A suspect workpiece gets no further cuts until it's cleared, and only a person clears it.
3. Reconnecting to a machine never loses or doubles its reported cutting seconds.
4. Every cut is followed by a length check before the next one, and a cutter that fails it is never
   used again until it's replaced.
5. No cut is made twice or forgotten because a message was lost or the keeper was restarted.
6. Trouble with one machine doesn't hold up the others.
