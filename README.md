# Overnight Cutter Wear Keeper

This program, `keeper`, keeps a mold shop's milling machines cutting while nobody is there. You give
it a plan of each machine's cutters and workpieces. It polls all the machines at once, charges wear
to each cutter, and orders a length check between cuts. It swaps in a spare before a cutter wears
out. After a break it sets the piece aside as *suspect*, and goes on to another that the remaining
tools can handle. In the morning it reports what was finished and what needs attention. In the
evening it can forecast the night, and say which cutters to change before you leave.

Its main safety rules are [proved](#whats-proved) of the code that decides each order, and the rest
is [tested](#whats-only-tested) against a simulated mill. It hasn't been tried with a real
controller, and it has [limits](#limits) that you should read first.

## Try it
A second program, `mill`, plays the machines in [example/plan.json](example/plan.json). Build both,
and go to that folder.

    stet build -o tmp/keeper
    stet build src/mill/main.stet -o tmp/mill
    PATH="$PWD/tmp:$PATH"
    cd example

This runs a night in a few seconds, in which a cutter breaks on the piece lid-core. The run logs
each cut, and ends by printing the morning report.

    mill --speed 3000 --break lid-core &
    keeper run --until-idle

The report lists lid-core as suspect, and says that mill-1 is short of a ball cutter. Record that
you've inspected the piece and changed that cutter, see what's left to do, and then clean up.

    keeper clear lid-core
    keeper replace mill-1 3
    keeper report
    kill $!; rm -r records

## Commands
Use them in the folder that has plan.json. The keeper saves all that it knows in its *ledger*, which
is in records/ there. The last five can be used while a run is going.

| Command | What it does |
|-|-|
| `run` | Tends the machines until Ctrl-C or SIGTERM, logging to standard error, and then prints the report. With `--until-idle`, it's done with each machine once that has nothing it can cut. |
| `report` | Lists finished operations, suspect pieces, tools to replace, unfinished work and machines that are held up. |
| `forecast` | Lists the night's cuts, the work that they leave, and the cutters to replace before leaving. `--hours N` gives the length of the night, from 1 to 168. |
| `clear PIECE` | Lets a suspect piece be cut again. The cut that went wrong is made again, unless it ran to its end or was stopped for a swap, and its cutter then passed the length check with the piece still on that machine. |
| `replace MACHINE POCKET` | Records a new cutter. For one that isn't new, add `--used SECONDS`. |
| `restore MACHINE POCKET` | Puts a cutter that was retired for an overload back in service, with the wear that it has. |

With no run going, `replace` first polls that machine once, and takes in its status as a run would,
so that the seconds so far are the old cutter's. If no acceptable status comes within 10 seconds, it
says so on standard error, records the new cutter all the same, and exits with 0. Any unreported
cutting is then charged to the new cutter.

A run carries on while its log isn't being read, as after Ctrl-S or with a full pipe. Some 10,000
lines can wait, in order. Later ones are dropped, and a line in their place says how many. A run
that's ending waits until its log has been read, and then prints the report.

The exit code is 2 if the command line or the plan can't be read, and 1 for any other failure, such
as a name that isn't known, or a run that ends with statuses that it couldn't save.

## An evening
Ask for a forecast, change the cutters that it advises, record each one, and start the run. This
example is in the same folder as above, and begins by recording that one cutter is well used.

    $ mill --speed 3000 &
    $ keeper replace mill-1 3 --used 3000
    $ keeper forecast --hours 14
    Cuts
      mill-1  0:00:00  0:54:00  cap-core    rough   pocket 1
      mill-1  0:54:00  1:10:00  cap-core    rough   pocket 2
      mill-1  1:10:00  2:10:00  cap-core    finish  pocket 4
      mill-1  2:10:00  2:50:00  cap-cavity  rough   pocket 2
      mill-2  0:00:00  0:50:00  lid-core    rough   pocket 1
      mill-2  0:50:00  1:35:00  lid-core    finish  pocket 2
      mill-2  1:35:00  2:20:00  lid-cavity  rough   pocket 1
      mill-2  2:20:00  2:50:00  lid-slide   finish  pocket 2

    Unfinished work
      mill-1  cap-cavity  finish  needs a ball-6 cutter that can do finish
      mill-1  cap-insert  finish  needs a ball-6 cutter that can do finish

    Replace before leaving
      mill-1  pocket 3  ball-6

    Machines
      mill-1  cuts for 2:50:00, or 3:40:00 with those replaced
      mill-2  cuts for 2:50:00
    $ keeper replace mill-1 3
    $ keeper run --until-idle
    $ kill $!; rm -r records

The run's report then shows the 3:40:00 of cutting that mill-1 was promised.

With no run going, `forecast` first polls all the machines at once, and takes in each status as
`replace` does. It names on standard error any that gives no acceptable status within 10 seconds,
forecasts that one from the records, and exits with 0. During a run it contacts no machine and
changes nothing.

The cuts are those that a run of the plan as it is now would make, with the cutters as they are, if
every machine were ready and watched throughout, every cut went at its planned load, and every
length check passed and took no time. Times are from now. A cut that's under way comes first, as far
as a run would let it go. With `--hours`, no cut starts at or after that time, but one that has
begun is listed whole. A machine's *cutting time* is the sum of its cuts, up to those hours at most.

After an edit to the plan, a run that's going has to be started again for the forecast to hold.
`forecast` doesn't warn of that.

The advice for each machine is worked out like this:
1. Take as new every cutter that has any wear or a fault, except one whose cut is under way or
   awaits its length check. If that gives no more cutting time, advise nothing.
2. Otherwise try keeping each old cutter once, from the most life left to the least. That's whole
   seconds at the rated load before the reserve, and none with a fault. Ties go in the plan's order.
3. Keep it if the cutting time is then no less than before that try. Advise replacing the rest.

The advice can't foresee a break, and may not be the fewest cutters that would do. A run that's
going doesn't wait for you, and may start a cut with an advised cutter, so ask again just before you
change one.

## Restore or replace?
A cutter is *retired* when it gets a fault, by overloading the motor or failing a length check.
- Use `restore` if the report says that it `overloaded the motor`, and you've looked it over, found
  nothing wrong and put **the same cutter** back. It keeps its wear exactly, so one that's worn out
  stays worn out. It's measured before it cuts, and that counts as its first measurement.
- Use `replace` if you've fitted **another cutter**. That's the only cure for one that's worn out,
  `broken` or `not the length that the plan gives`.

Neither clears a piece, so inspect that too, and `clear` it.

`restore` prints nothing and contacts no machine. It changes nothing, gives the first of these
reasons that applies, and exits with 1 if:
- The cutter isn't retired.
- It failed a length check, even after an overload.
- Its last cut or check hasn't been heard to end. A run hears that by itself. With none going,
  `forecast` does.
- It's owed the length check after its cut, as when no run was going or its machine is in alarm.
  Let a run make that check before you take the cutter out.

## The plan
[example/plan.json](example/plan.json) shows every required field. A run reads the plan once, as it
starts.
- A **tool** lasts `life_seconds` at its `rated_load`, and wears faster in proportion above that. A
  load over `max_load` stops the cut. Loads are whole percentages of the spindle's rating. Tools of
  one `kind` in a machine are spares for each other.
- A **piece** has its operations done in order. Each is a `roughing` or a `finishing` pass, with the
  `kind` of tool, the `seconds` and the `load` that it's expected to take. Roughing can be shared
  among cutters, and finishing can't. Give each new piece a new name.
- The **policy** is optional:

| Field | Default | Meaning |
|-|-|-|
| `poll_ms` | 2000 | The time between polls of a machine |
| `reserve_percent` | 10 | The last part of a cutter's life, which no cut is planned to use |
| `setup_tolerance_um` | 1000 | How far a cutter may be from the plan's `length_um` |
| `break_tolerance_um` | 100 | How far it may be from its own first measurement |
| `stall_seconds` | 600 | How long a length check may run, or a cut with no new seconds on its pocket, from 1 to 86400 |

Once a run has seen a cut stand still for that long, its machine is held up until the meter moves or
the cut ends. A check that it has seen running for that long holds its machine up until it ends.
Nothing is stopped, no cutter is retired and no piece is suspect. Each run starts the timing afresh.

## Connecting a machine
A machine, or an adapter for its controller, listens on TCP and reads a line of JSON for each
message. There's no authentication, so keep it on the shop's own network.

    {"type":"poll"}
    {"type":"cut","boot":"b1","ticket":7,"piece":"core","operation":"rough","pocket":1,"from":0,"to":600}
    {"type":"check","boot":"b1","ticket":7,"pocket":1}
    {"type":"stop","boot":"b1","ticket":7}

A cut runs an operation's program between two of its planned seconds. Only a poll is answered, with
one line, within 10 seconds:

    {"machine":"mill-1","boot":"b1","ticket":9,"is_ready":false,"meters":[{"pocket":1,"seconds":4,"load":40}],"order":{"ticket":7,"state":"running"}}

- `boot` is a text that's never used again after the machine restarts. Each meter has all of its
  pocket's cutting seconds since then, and the load in the last of them. A pocket has one meter at
  most. A load is any number from 0 up: a fraction is rounded up, and anything over 1000 counts as
  1000. All other numbers are whole.
- `ticket` goes up with each status. The machine takes one cut or check with its latest `boot` and
  `ticket`, provided it has been ready ever since, and ignores any other. A stop has the ticket of
  the order to stop.
- `is_ready` is false while it's busy, in alarm or in someone's hands.
- `order` is the last one that it took since it restarted. Its `state` is `running`, `done`,
  `stopped` if the keeper stopped it, or `failed` if anything else did. A stopped cut adds the
  second that it `reached`. A check that's done adds `length_um`, or 0 if the probe found nothing.

A status that can't be read, such as one with two meters for a pocket, holds its machine up and
stops nothing.

## Unwatched seconds
New seconds are charged at their meter's load, provided that their pocket is in the plan. But if one
status brings more than 60 for the pocket of the ordered cut, with no restart, that's a *gap*.
They're all charged at the highest of the meter's load, the cut's planned load, and the last load
seen in that cut, even by an earlier run. A gap alone makes nothing suspect.

## Limits
**A cutter can be more worn or damaged than its record says,** and may then start a finishing pass.
- A heavy load is missed if it comes and goes between two statuses, whether or not that's a gap.
- A pocket that isn't in the plan is charged for its seconds without their load.
- After a restart, the rest of the cut is charged at its planned load, even if a heavier one was
  seen.
- Seconds that any of a machine's meters report while one runs backward can be lost. If it then
  restarts they aren't counted, though an ordered cut is charged as wear.
- A renamed machine can't be told from a new one, so it loses its cutters' wear and faults. A
  retired cutter is then used again if it passes a length check.
- A cutter isn't measured again after its machine has been in someone's hands, unless they cut, so a
  run can order a cut with a pocket that they emptied.
- `restore` forgets a cutter's first length, so its next check can miss new damage that's smaller
  than `setup_tolerance_um`.

**A bad cut can go on.**
- If `forecast` or `replace` hears of a cut that has to be stopped, it neither stops it nor says
  that it's still running.
- One meter that can't be read hides an overload on another, since the whole status is refused.
- An overload isn't stopped if the meter has stopped too, as it might in a jam.
- A cut that's under way keeps its old `max_load` if you lower that in the plan.
- A machine that ignores a stop isn't held up, and the report doesn't say that it's still cutting.
- A machine that's taken out of the plan in a cut isn't stopped, and isn't listed among the report's
  machines.

**Sound cutters and work can be lost.**
- An overload in cutting by hand, just after the machine has ignored an order to cut with that
  cutter, retires the cutter and sets the piece aside.
- A dead probe that gives 0 retires every cutter that there's work for, with no hold-up. A mistyped
  `length_um` retires its cutter too. Each then needs `replace`, with a guess at `--used`.
- During a run, `replace` doesn't warn if its machine is out of reach, and the old cutter's
  unreported seconds go to the new one.
- Using the most worn cutter first can strand a piece that the tools could have finished, and
  `forecast` may advise nothing for it.
- If the plan has moved a piece in mid-cut and its old machine answers, `forecast` saves the piece
  as suspect, so even a trial plan gets that cut stopped by the next run.

**A piece can be cut wrongly.**
- Renaming a finished operation has it cut again, even after the piece's finishing pass.
- After `clear`, a cut that overloaded during its swap resumes where it stopped.
- If records/ is removed during a run, other commands no longer see that run. A second `run` isn't
  refused, and a `forecast` saves a new ledger that the run may take up, forgetting all that was
  finished, suspect or broken.

**The report and the forecast can mislead.**
- `report` can miss a shortage of cutters when an operation has been put ahead of a partly cut one.
- During `run --until-idle`, `forecast` lists cuts for a machine that the run is already done with.
- If a run ends just after its ledger could be saved again, the report can say that a ready machine
  isn't ready for orders.

**Large or shared shops have costs.**
- `forecast` plays a machine's night once for each old cutter. For 20 machines with 60 cutters each,
  that takes half a second with 50 operations on each. With 300 it takes 4 seconds, or up to two
  minutes if few pieces can be finished.
- The ledger only grows, since finished pieces are remembered so that none is cut twice, and every
  poll reads all of it. With 20 machines, 3,000 past pieces of 10 operations cost little, 36,000
  take most of a core, and 100,000 keep machines waiting.
- The lock files in records/ can only be read by their owner, and two users sharing a folder hasn't
  been tried.

## What's proved
A run works in *steps*. A step takes in one status, updates the ledger and decides what to send.
These hold for every plan and ledger, and every status that a step accepts.
- **Life.** A cut is only ordered with a sound cutter that, by its recorded wear, will last for all
  of it. A finishing cut is always the whole pass. New seconds add just the wear that "Unwatched
  seconds" gives, and a restart in a cut adds the rest of that cut.
- **Suspect pieces.** A step sets a piece aside when its cut goes wrong, and orders no cut on it.
  Only `clear` clears it.
- **Seconds.** Each reported second is counted once, even if statuses are missed or repeated.
- **Length checks.** A cutter only cuts just after passing a check that this run ordered, and no cut
  is ordered while the last one awaits its check. No step takes a fault away.
- **Stops.** A step decides to stop a running cut when it reports an overload, its piece is suspect
  or moved, or it's roughing with a cutter that's used up.
- **Progress.** A cut goes on from where its piece was left. An operation in the plan only becomes
  finished by a cut to its end, of just what that plan gives.
- **Other machines.** A step changes no other machine's cutters or orders, and can't crash or hang.

These hold for the commands.
- Only `run` sends anything but a poll, and it only sends a cut or a check after saving it.
- `restore` only undoes an overload, keeps the wear exactly, and waits for any check that's owed.
- `replace` and `forecast` count each second in a status that they accept once, and `replace` gives
  none of those to the new cutter.
- The advice promises the forecast's cutting time with just those cutters new, which is more than
  before. It never names the cutter of a cut that's under way or awaits its check.

The proofs believe the machine's statuses, and they're about the ledger in memory. They don't show
that work gets done, so they'd allow a keeper that never chose a cut, polled between runs or gave
advice. They rely on checks that are made as it runs, which refuse a plan with a repeated name or
pocket, a status with two meters for a pocket, and a ledger that contradicts itself. Outside a step,
some sums and indexes are only checked as it runs too, and a failure there would end the run for all
the machines.

## What's only tested
- Work that can be done gets done, with the right piece and cutter, and no cut is planned into the
  reserve. Over a whole night no stretch is skipped, or cut twice on a piece that was never suspect.
- A swap is told from any other stop, and a machine whose meter runs backward is stopped.
- A run keeps polling when another machine is out of reach or its log is paused. It times hold-ups
  rightly.
- Statuses are read rightly, each command makes the right change, and `replace` and `forecast` poll
  just when no run is going.
- The ledger outlasts a kill, a power cut, a full disk and commands that overlap. While it can't be
  saved, bad cuts are still stopped, and what's heard is counted later, with the gaps that it had.
- A run makes just the cuts that were forecast, and the advice follows its rule.
- The report and the forecast print what they should.

The tests play thousands of random nights with lost messages, restarts, breaks and edited plans, and
a script runs 20 machines with 60 cutters each.

## Working on it
`stet prove --thorough` proves the claims, and `stet test --thorough --scripts` runs the tests.
[NOTES.md](NOTES.md) has the rules that must always hold, and the finer ones that this page leaves
out.

| To find | Look in src/ at |
|-|-|
| What a step does | ledger.stet, and then station.stet |
| Exactly what's proved of it | promises.stet, whose terms are in rules.stet |
| When a machine is held up | hold_ups.stet |
| What the report and the forecast suppose about an open cut | outlook.stet |
| The tests of a command | scenes/, and main.tests for what they all share |
| Sample plans, and a mill for a unit test to drive | samples.tests and bench.tests |
