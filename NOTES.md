# Notes

## Open questions about the spec
None.

## Rules that must always hold
1. A finishing pass starts only with a cutter that has enough rated life for all of it, with
   unwatched seconds charged as README.md says.
2. A suspect workpiece gets no further cuts until it's cleared. Only a person clears it, by `clear`.
3. No reported cutting second is lost or doubled, whether by reconnecting to a machine, by `replace`
   or by `forecast`.
4. No cutter cuts without a length check that this run ordered, and every cut is followed by one
   before the next cut, or before its cutter is restored. A cutter that fails a check is never used
   again until it's replaced.
5. No cut is made twice or forgotten because a message was lost or the keeper was restarted.
6. One machine's hold-up doesn't hold up the others.
7. Only `run` sends a cut, a check or a stop.
8. In a run, a reported load over `max_load` in an ordered cut stops it, once it's been rounded,
   even while nobody reads the log.
9. On a night that goes as planned, a run makes just the cuts that were forecast, in that order and
   with those cutters.
10. Replacing the advised cutters makes no piece suspect, and gives the cutting time that was
    promised, which is more than before.
11. Restoring a cutter never gives it back any life, and changes no other cutter.
12. An operation in the plan becomes finished only if all of it was cut as that plan gives it.

## Other rules
### Choosing a cut
- Pieces are taken in the plan's order, and stay on the machine that the plan gives them. A machine
  prefers a piece that the remaining tools can finish, and failing that does any next operation that
  they can.
- Of the cutters that will do, the one with the least life left is used.

### Length checks
- One check serves both after a cut and before the next, if it's of the same cutter, this run
  ordered it, and the machine has neither cut nor restarted since.
- A check that an earlier run ordered settles the cut before it, and can retire its cutter.
- A check that gives no length is made again when the machine is ready. An empty pocket never
  passes.

### Stops and suspect pieces
- An overload stops even a finishing pass. Its piece is suspect, and its cutter is retired.
- A finishing pass whose cutter is used up partway by a heavy load runs to its end, since a stop
  marks the surface. Its piece is suspect if the cutter is then past its rated life, even if it was
  the charge for a gap that took it there.
- A piece is also suspect if its cut is stopped by anything but a swap, if its machine restarts
  during the cut, or if its cutter is replaced or it's moved to another machine before the check.
- A cut whose piece has been moved is stopped and doesn't count. Its cutter is still charged and
  measured, but what that shows no longer makes the piece suspect.
- An order that's running, and that the keeper has no record of, is stopped.
- A machine whose meter runs backward without a restart is stopped, and gets no work until the
  meter catches up or the machine restarts. Its other meters aren't believed meanwhile.

### Wear
- Wear is kept by machine name and pocket, so editing a tool in the plan doesn't reset it.
- Seconds that are first reported after a `replace` are the new cutter's.
- The rest of a cut that a restart hides is charged as wear, at its planned load, but not as cutting
  seconds.
- A load counts as seen in a cut only if it came with new seconds on the cut's pocket.
- Cutting by hand is charged too, and so is all that's on the meters at the first contact.
- An overload in cutting by hand doesn't retire the cutter, unless a cut is on order for it. It's
  charged at that load and measured again, and may then make a finishing pass.

### Edits to the plan
- An unfinished operation starts over if it's changed in the plan, or an unfinished one is put ahead
  of it. A cut of it that's under way goes on, and is charged and checked.
- An operation is finished when the check after its last cut is taken in, by the plan of the `run`,
  `replace` or `forecast` that does so. If that starts it over, putting the plan back doesn't undo
  it. If the piece or the operation has left that plan, the cut counts as it was ordered.

### Between runs
- Stopping the keeper doesn't stop the machines. Each ends its order unwatched, and the next run
  takes up the result.
- A status that `replace` or `forecast` takes in can finish an operation, retire a cutter or make a
  piece suspect. It ends a hold-up that it shows to be over, and begins none.
- A `run`, `replace` or `forecast` waits for a `replace` or `forecast` that's polling.
- `forecast` saves each status as it comes. If one can't be saved, it prints no forecast and exits
  with 1.

### A run without its ledger
- While the ledger can't be read or saved, no cut or check is ordered, but a stop still is. The run
  holds on to what it hears meanwhile. Those seconds may be charged at a heavier load that came
  after them, but never at a lighter one, and being unsaved doesn't make them a gap. It tries to
  save them at each poll and as it ends, and if it still can't, it prints the report and says that
  it's out of date.
- A run treats a ledger that has lost a machine, or some of its seconds, as one that can't be read.
  To start afresh or from a backup, end the run first.

### Hold-ups
- A machine is held up if it's out of reach, its status is refused or can't be saved, or it isn't
  ready for the work that it has. So is one that didn't take an order, or whose check gave no
  length, until it cuts again or has nothing to cut.
- A machine that's out of reach is tried again at each poll, for ever, even with `--until-idle`.
- A cut that stands still is timed from the first status of the run that shows it running at that
  reading, and a check from the first that shows it running, whatever the meters do. A lost
  connection doesn't restart the timing. A run waits for either, even with `--until-idle`. A new run
  drops the last one's hold-up until it has timed the cut or the check itself.

### The report and the forecast
- The report lists the finished operations of all the pieces that are still in the plan, from any
  night, under the machine that has them now. It lists every suspect piece, whether or not it's in
  the plan. Its times are local.
- The report lists a sound cutter to replace if it's worn out, or if it has any wear and a piece is
  short of its kind for an operation that new ones would get through. A cut that's under way is
  taken to end as planned, even if a run would swap its cutter. Each piece is judged as if it had
  the cutters to itself.
- A forecast takes a cut that's ordered in the records to be under way, at the load that was planned
  when it was ordered. If a run would stop it at once, it isn't listed. A piece that a run would
  then set aside, or that it would as it starts, is forecast as suspect. That's only saved if the
  polled status shows it, or if the piece has been moved and its old machine answers.
