# Overnight Cutter Wear Keeper

Keeps a mold shop's milling machines cutting while nobody is there. The keeper polls all the
machines at once, charges wear to each cutter, and orders a length check between cuts. It swaps in
a spare before a cutter wears out. After a break it sets the piece aside, and goes on to another
that the remaining tools can handle.

## Try it
A second program, `mill`, plays the machines. Here it runs a night in a few seconds, with one break.

    stet build -o tmp/keeper
    stet build src/mill/main.stet -o tmp/mill
    cd example
    ../tmp/mill --speed 3000 --break lid-core &
    ../tmp/keeper run --until-idle
    ../tmp/keeper replace mill-1 3
    ../tmp/keeper clear lid-core
    ../tmp/keeper report
    kill $!; rm -r records

## Commands
Use them in the folder that has plan.json. The keeper keeps what it knows in records/ there. The
last three can be used while a run is going.

| Command | What it does |
|-|-|
| `run` | Tends the machines until Ctrl-C or SIGTERM, logging to standard error, and then prints the report. With `--until-idle`, it's done with each machine once that has nothing it can cut. |
| `report` | Lists finished operations, suspect pieces, tools to replace, unfinished work and machines that are held up. |
| `clear PIECE` | Lets a suspect piece be cut again. The cut that went wrong is made again, unless the report lists its operation as finished. |
| `replace MACHINE POCKET` | Records a new cutter. For one that isn't new, add `--used SECONDS`. |

The exit code is 2 for a mistake in the command line or the plan, and 1 for any other failure.

## The plan
[example/plan.json](example/plan.json) shows every required field. A run reads the plan once, as it
starts.
- A **tool** lasts `life_seconds` at its `rated_load`, and wears faster in proportion above that. A
  load over `max_load` stops the cut. Loads are percentages of the spindle's rating. Tools of one
  `kind` in a machine are spares for each other.
- A **piece** has its operations done in order. Each is a `roughing` or a `finishing` pass, with the
  `kind` of tool, the `seconds` and the `load` that it's expected to take. Roughing can be shared
  among cutters, and finishing can't. Give each new piece a new name.
- The **policy** is optional:

| Field | Default | Meaning |
|-|-|-|
| `poll_ms` | 2000 | The time between polls of a machine |
| `reserve_percent` | 10 | The last part of a cutter's life, which no cut is planned to use |
| `setup_tolerance_um` | 1000 | How far a cutter may be from the plan's `length_um` |
| `break_tolerance_um` | 100 | How far it may be from its own first measurement |

## Connecting a machine
A machine, or an adapter for its controller, listens on TCP and reads a line of JSON for each
message. There's no authentication, so keep it on the shop's own network.

    {"type":"poll"}
    {"type":"cut","boot":"b1","ticket":7,"piece":"core","operation":"rough","pocket":1,"from":0,"to":600}
    {"type":"check","boot":"b1","ticket":7,"pocket":1}
    {"type":"stop","boot":"b1","ticket":7}

A cut runs an operation's program between two of its planned seconds. Only a poll is answered, with
one line, within 10 seconds:

    {"machine":"mill-1","boot":"b1","ticket":9,"is_ready":false,"meters":[{"pocket":1,"seconds":4,"load":40}],"order":{"ticket":7,"state":"running"}}

- `boot` is a text that's never used again after the machine restarts. Each meter has all of its
  pocket's cutting seconds since then, and the load in the last of them.
- `ticket` goes up with each status. The machine takes one cut or check with its latest `boot` and
  `ticket`, provided it has been ready ever since, and ignores any other. A stop has the ticket of
  the order to stop.
- `is_ready` is false while it's busy, in alarm or in someone's hands.
- `order` is the last one that it took since it restarted. Its `state` is `running`, `done`,
  `stopped` if the keeper stopped it, or `failed` if anything else did. A stopped cut adds the
  second that it `reached`. A check that's done adds `length_um`, or 0 if the probe found nothing.

## What's proved
These hold for every plan, ledger and status, in the step that takes in a status and decides on an
order. A run sends no cut but the one that its last step decided on.
- A cut is ordered only with a cutter of the right kind that has no recorded fault, and whose
  recorded wear leaves enough rated life for all of that cut at its planned load. A finishing cut is
  always the whole pass.
- No cut is ordered on a suspect piece, and no step clears one.
- Once a status is accepted, each pocket's total is its seconds from before the machine last
  restarted plus the reading in that status, whichever statuses were missed or repeated. Each second
  added is at least a second of wear, and no other machine's cutters are changed.

## What's only tested
- That a break, an overload or an alarm makes a piece suspect, and that a running cut is then stopped.
- The length check after each cut, the extra wear from a heavy load, and swapping spares in.
- That work which can be done gets done, once, and that one machine's trouble holds up no other.
- That each step is saved before its order is sent, and outlasts a kill, a power cut or a full disk.
- The `clear` and `replace` commands, and the report.

The tests play thousands of random nights, and a shop of 20 machines with 60 cutters each. All of
them use the simulated mill. The keeper hasn't been tried with a real controller.
