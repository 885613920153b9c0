# Reviews

## 2027-01-08, at 6b67adc
I ran the built keeper against a scripted machine, written from the protocol in README.md. I tried
`restore` in and out of a run, plans edited in the middle of a cut, odd names and loads, a silent
machine and one with 20,000 meters, a ledger that was cut short, linked, removed or replaced, and
large plans. I also killed 60 runs while other commands went on beside them, and no second was lost
or doubled. `restore` gave back no life and cleared no piece.

Below, a tool has a `life_seconds` of 10000, a `rated_load` of 40 and a `max_load` of 90, and an
operation has a `load` of 40, unless others are given.

### Bugs, worst first
1. **An operation that's changed during its last cut is called finished, and the finishing pass
   follows.**
   - Input: a piece has `rough` (roughing, 1000 s) and then `fin` (finishing, 600 s). End the run
     10 s into `rough`, when the report lists it as unfinished. Change it to 3000 s in the plan, and
     run again. It makes no difference whether the machine has ended its cut by then.
   - Right answer: `rough` is cut from 0 to 3000 before `fin`. NOTES.md says "An operation that's
     changed in the plan starts over, unless it's finished." It does if the open cut is only part of
     the operation.
   - What it did: it cut `rough` from 0 to 1000 and then `fin`, and reported both as finished, with
     no warning. So the finishing cutter went into steel that lacked 2000 s of roughing. `forecast`
     gave the same night.
2. **`forecast` takes two minutes on a plan for which README.md says 4 seconds.**
   - Input: 20 machines, each with 2 `ball` and 58 `flat` cutters that have 8000 s of life and
     1000 s of wear. Each has 100 pieces of three operations: two of 600 s roughing with `flat`, and
     one of 1800 s finishing with `ball`. So there are too few cutters to finish most pieces.
   - Right answer: a few seconds. "Limits" gives 4 seconds for 20 machines with 60 cutters and 300
     operations each, and the same plan with 30 cutters of each kind takes 4.4 s.
   - What it did: it took 130 s, or 25 s with 50 pieces on each machine, or 2 s with 17. With
     `--hours 14` it took 3.5 s, but 48 s on a plan of that size in which no piece could be finished.
3. **An overload in cutting by hand retires the cutter, and sets aside a piece that was never cut.**
   - Input: the keeper orders a cut with pocket 1, but somebody has just taken the machine in hand,
     so it ignores the order. They cut for 1 s with pocket 1, at a load of 150. The next status
     still gives the earlier check as the last order that was taken.
   - Right answer: the cutter is charged and measured again, and the cut is ordered again. NOTES.md
     says "An overload in cutting by hand doesn't retire the cutter."
   - What it did: it listed the cutter as `overloaded the motor` and the piece as suspect, and the
     machine cut nothing more.
4. **After `clear`, a cut that overloaded as it was being swapped isn't made again.**
   - Input: 800 s of roughing, with a cutter that has 1000 s of life, and a spare. It cuts 450 s at
     a load of 80, so it's sent a stop for a swap, and cuts 1 s more at 150 before it stops. It
     passes its check, and the piece is suspect for the overload. `clear` the piece.
   - Right answer: the spare cuts from 0. README.md says of `clear` that "The cut that went wrong is
     made again, unless it ran to its end".
   - What it did: the spare cut from 451. This may do no harm, in which case the sentence is wrong.

### For the owner to decide
I saw each of these. README.md or NOTES.md allows them, or leaves them open, but they could hurt.
- **`restore` can let a chipped cutter make a finishing pass, with no machine in alarm.** A cut ends
  in an overload with no run going, and the cutter loses 500 um. After `forecast` and `restore`,
  neither of which warns, it passed its check and finished another piece, which was reported as
  sound. Without the `restore`, it was found `broken`. This is the third question in NOTES.md, and
  README.md itself suggests `forecast` and then `restore`. Should `restore` wait for that check?
- **`restore` refuses a cutter that failed a length check,** though the ticket covers any fault. So
  a sound cutter that's retired by a mistyped `length_um` still needs `replace` and a guess at
  `--used`. This is the first question in NOTES.md.
- **`forecast` doesn't say that an overloaded cut is still running.** With no run going it heard a
  load of 200, printed `waits to be cleared` and `cuts for 0:00:00`, and left the machine cutting.
- **One bad meter hides an overload.** With a load of -0.1 on an idle pocket, a cut at 200 wasn't
  stopped. The machine was only held up.
- **A length check that never ends isn't a hold-up.** `stall_seconds` only times cuts, so the report
  gave no reason why the machine had cut nothing.
- **A cut that's under way keeps its old `max_load`.** With that lowered to 50 and the run started
  again, a load of 80 didn't stop it.
- **During `run --until-idle`, `forecast` lists cuts for a machine that the run is done with.** I
  replaced the cutter that it advised, and the cut that it then promised was never made.
- **Wear can be too low, so a finishing pass can start without the life for it.** That happened with
  700 s at a load of 200 inside a gap, and with a machine that was renamed. It also happened with a
  cut planned at 80, whose statuses came 60 s apart and each ended at 10. And 5000 s that one pocket
  reported while another's meter ran backward were lost at a restart.

## 2027-01-08, at 1d12d8f
The code hasn't changed since the review above, so its findings stand and aren't repeated. I used
another scripted machine, with the same defaults for tools and operations. I tried a paused
terminal, a full log, plans edited between commands, checks that outlast a run, records/ removed
during a run, a dead probe and a machine that ignores stops.

I found nothing wrong with extreme tickets, extra fields in a status, a status that trickles in,
mistakes in the plan or the command line, a linked plan.json or records/, a ledger from 9619e73, 200
machines, or `report` on the plan that slows `forecast`. On 4,200 random plans with extreme lives,
loads and reserves, a run made just the cuts that were forecast, and the advice kept its promise. I
didn't try two users sharing a folder, though its lock files are readable only by their owner.

### Bugs, worst first
1. **While the log is paused, no overload is stopped, on any machine.**
   - Input: start `run` in a terminal, with two machines cutting, and press Ctrl-S there. The first
     reports 5 s at a load of 200. Three seconds later the second does too.
   - Right answer: both are sent a stop. Rule 8 in NOTES.md says so, and it holds even while the
     ledger can't be saved.
   - What it did: it saved the first overload, so `report` listed it, but sent no stop. It didn't
     poll the second machine again, and neither was shown as held up. Both stops came only when I
     pressed Ctrl-Q, a minute later.
2. **`forecast` on a trial plan makes a piece suspect for good, and gets its finishing pass
   stopped.**
   - Input: end a run 10 s into a finishing pass of 600 s. Give that piece to another machine in the
     plan, and ask for a `forecast`, with both machines in reach. Put the plan back, and `run`.
   - Right answer: the pass runs to its end. NOTES.md says that a piece which a run would set aside
     as it starts "is forecast as suspect, though not saved as that".
   - What it did: it saved the piece as suspect, since `it was moved to another machine`. The run
     then stopped the pass partway, which marks the surface.
3. **A finishing pass can start on a length check that an earlier run ordered, however long ago.**
   - Input: end a run during the check that comes before a finishing pass. The machine ends that
     check, and it passes. Later somebody takes the cutter out of its pocket. Then `run` again.
   - Right answer: the pocket is measured and fails, and nothing is cut. NOTES.md says that a cutter
     is measured before it cuts "unless it was the last one measured in this run". That's what
     happens if `forecast` is used between the two runs.
   - What it did: it ordered the whole pass with the empty pocket, and the piece ended up suspect.
4. **Heavy cutting with a pocket that isn't yet in the plan is undercharged, so a finishing pass
   starts without the life for it.**
   - Input: during a run, cut by hand with pocket 2, which the plan lacks, for 600 s at a load of
     80, in statuses of 50 s each. Add it to the plan with 1000 s of life, add a finishing pass of
     300 s for it, and run again.
   - Right answer: it has 1200 s of wear, so it's worn out and cuts nothing, as when it's in the
     plan from the start. README.md says "New seconds are charged at their meter's load", and
     "Limits" makes no exception. The keeper couldn't know the rated load then, so that may be
     what's missing.
   - What it did: it charged 600 s, made the pass and reported it as finished, with no warning.
5. **Minor: a machine that's ready is reported as not ready.**
   - Input: move records/ledger.json away during a cut. The cut ends, and the machine reports that
     it's ready. Put the file back, and end the run before the next poll.
   - Right answer: no hold-up, or one that names the ledger.
   - What it did: the report said `held up since …: it isn't ready for orders`.

### For the owner to decide
I saw each of these. README.md or NOTES.md allows them, or leaves them open, but they could hurt.
- **With records/ removed during a run, `forecast` makes that run start afresh.** It doesn't see the
  run, and saves a new ledger with the same seconds. The run took that up, cut a finished piece and
  a suspect one again with a cutter that had lost 500 um, and reported all as sound. A second `run`
  isn't refused then either, and both kept going.
- **Renaming a finished operation has it cut again.** I corrected `ruogh` to `rough` on a finished
  piece. It was roughed after its finishing pass, wasn't finished again, and was reported as sound.
- **A dead probe retires every cutter that there's work for.** With each check giving 0, all six
  were retired in turn, and the machine wasn't held up. `restore` refuses them, so each needs
  `replace` and a guess at `--used`.
- **A machine that ignores a stop isn't held up.** It went on at a load of 200 through repeated
  stops, and the report didn't say that it was still cutting. Nor does it mention a machine that's
  taken out of the plan in a cut, beyond calling the moved piece suspect. That cut isn't stopped.
- **A load of 300 isn't stopped if the meter has stopped too,** as it might in a jam.
- **A cutter isn't measured again after its machine has been in someone's hands,** unless they cut.
  I emptied its pocket meanwhile, and after `clear` the run ordered a cut with it.
- **A restart hides a heavy load that the keeper had seen.** A cut of 800 s that was planned at 40
  was last seen at 80, and stayed there. Its rest was charged at 40, so a cutter with 400 s of life
  left made a finishing pass of 900 s, which was reported as sound.
- **During a run, `replace` doesn't warn that its machine is out of reach.** The old cutter's 9500
  unreported seconds went to the new one, which was then listed as worn out.
- **Using the most worn cutter can strand a piece that the tools could finish.** A light operation
  used up the only cutter whose `max_load` allowed the heavy one after it, though a spare could have
  made the light one. `forecast` showed that, and advised nothing.
