# dispense

Mixes a batch of paint with a networked pigment dispenser and a scale. Each dose asks for half of
what a pigment still lacks, or with `--finish` for all of it once the target is close. Only the scale
says what was poured. If a pigment overshoots, the others are enlarged to match. It prints the actual
recipe, or why the batch can't be saved.

## Running it

Put an empty container on the scale, zero the scale, and give the command a recipe, with the devices'
addresses in `DISPENSER_URL` and `SCALE_URL`. This tries it on a pretend rig, in about a minute:

    stet build
    python3 examples/practice_rig.py 8700 &
    sleep 1
    export DISPENSER_URL=http://127.0.0.1:8700 SCALE_URL=http://127.0.0.1:8700
    tmp/main examples/sage.json

Each dose is logged on standard error. The pretend rig loses one reply and pours too much black, so
standard output gets:

    Sage 12: mixed
    pigment  recipe mg  target mg  poured mg  off by
    white        80000      88000      87873    -127
    green        16000      17600      17574     -26
    black         4000       4400       4400       0
    total       100000     110000     109847    -153

A recipe such as [examples/sage.json](examples/sage.json) has a `name`, the `container_mg` that the
container can hold, and `ingredients`, each with a `pigment`, its `mg` and a `tolerance_mg`. Weights
are whole milligrams, up to a tonne.

To check a recipe away from the rig, run it with no addresses set. Mistakes in the options and the
recipe are reported first, so `DISPENSER_URL isn't set` means that none was found. Whether the
canisters hold enough is only checked at the rig.

| Option | Default | Meaning |
|-|-|-|
| `--grace TIME` | 10s | How late the dispenser may begin a dose that went unanswered |
| `--patience TIME` | 2m | How long to wait for a settled reading. At least 2s |
| `--noise N` | 2 | How many milligrams the scale may flicker by at rest. No tolerance may be less |
| `--finish N` | 1 | Ask for the rest in one dose once a pigment lacks N times its tolerance or less. From 1 to 1000 |
| `--scale-only` | off | Don't check the scale against the canisters, for a dispenser that only estimates its levels |
| `--record FILE` | none | Keep the batch in FILE as it goes. A new batch refuses a FILE that exists |
| `--resume` | off | Go on with the batch in FILE |

| Exit code | Meaning |
|-|-|
| 0 | The batch is mixed. |
| 1 | It can't be finished as things are. The table says what's in the container. |
| 2 | The command line, an address, the recipe or FILE is wrong. This run sent no dose. |
| 3 | This run sent no dose: a device isn't ready, the container isn't empty or as it was saved, the dispenser can't make the recipe, or FILE can't be written. |
| 4 | It was stopped, and what's in the container isn't known. The table has what was weighed. |

If the table can't be written, the run ends with 101, or by SIGPIPE if its reader has gone, whether or
not the batch was mixed. The log on standard error still has each dose that was credited.

Ctrl-C stops once the current dose has been weighed, and prints the table. A second one quits at
once. Neither stops a pour that has begun.

## Pausing a run

Ctrl-Z, Ctrl-S or a slow disk can hold a run up. If its weighing is then over 10 s old, it weighs again
before it doses. If that's within `--noise` of the old weight, it goes on by the fresh levels. Otherwise,
or if it can't weigh, it sends no dose and exits with 4. Earlier credits stay, and any difference is
`unexplained`. With `--record`, a resume goes on once the container is back.

After Ctrl-Z and `fg`, the wait for a settled reading gets its `--patience` afresh.

## Landing on the target

Halving all the way, as the default `--finish 1` does, leaves each pigment near the bottom of its
tolerance. For 800 mg with a tolerance of 10, it sends 400, 200, 100, 50, 25, 12 and 10, and ends with
797 mg. With `--finish 10`, it sends 400, 200, 100 and 100.

A larger N takes fewer doses but overshoots more often. A dose for the rest is judged like any other:
if it leaves the pigment short, the next asks for the rest again, and if it overshoots, the batch is
rescued. What's lacking goes by the current target, so this applies after a rescue too. N isn't saved
in FILE.

## When the scale and a canister disagree

After every dose, answered or not, two totals are compared for its pigment: what the scale has credited
to it, and how far its canister fell between the weighings before and after each of its doses. If they
differ by more than the pigment's tolerance plus `--noise`, the batch stops with exit code 4. That
dose's gain is `unexplained`, and earlier credits stay. Otherwise the table goes by the scale alone.

A dose after which the canister is higher, or missing, is left out of both totals.

Between a dose and its weighing, any status that shows another canister lower than when it was last read
is a *stray pour*, even if the level recovers or the scale never settles. The batch stops for good with
exit code 4, and nothing is credited. The run still tries to weigh, for the table.

## Resuming a batch

With `--record`, a batch that stops or is killed can go on once you've fixed the cause. On a fresh
pretend rig, this ends with the same table as above:

    tmp/main examples/sage.json --record tmp/sage.rec             # press Ctrl-C after a few doses
    tmp/main examples/sage.json --record tmp/sage.rec --resume

A resume goes by its own options. The recipe's name and ingredients can't change, but `container_mg`
may grow, and a rescue that didn't fit is tried again. Credits, enlarged targets and the two totals
carry over, and the table covers the whole batch. Dry doses are counted afresh. The totals are kept
under `--scale-only` too, and a resume without it exits with 4 if they're already too far apart.

A dose is *open* if it may have been sent and its weighing wasn't saved, or if it stopped the batch
with exit 4.

| FILE has | A resume |
|-|-|
| A mixed batch | Prints the table again and exits with 0. It needs no addresses. |
| A stray pour | Repeats that table and message, and exits with 4. It needs no addresses. |
| An open dose | Waits for `--grace`, weighs, and judges the dose against the weight and levels from before it. Without `--scale-only`, it also fails if its canister is higher or missing. A dose that fails stays open, with exit 4. |
| No open dose | Waits for `--grace`, weighs, and exits with 3 unless that's within `--noise` of the saved weight. The difference goes into the next dose's gain. The levels are taken afresh. |

If FILE can't be written, the run stops before any further dose: with exit 3 if it has sent none, and
otherwise with the table and exit 1, unless 4 applies. Exits 2 and 3 leave FILE as it was.

## What the devices have to do

| Device | Request | Reply |
|-|-|-|
| Dispenser | `GET /status` | `{"busy": false, "min_dose_mg": 10, "remaining_mg": {"white": 200000}}` |
| Dispenser | `POST /doses` with `{"pigment": "white", "mg": 500}` | 200, once the pour is over |
| Scale | `GET /reading` | `{"mg": 500, "stable": true}` |

The dispenser has to be `busy` while it pours, and a canister's `remaining_mg` may only fall when
that pigment is poured. A level below zero counts as zero. The scale has to notice a pour within a
second of its end. Each request is sent on a connection of its own, which the device may then close.

## Limits

- **A dose has to begin within `--grace` of its request ending, or never.** No reading can show that
  one is still on its way. A later one is poured as well as its repeat, and may land after the batch
  has been called mixed.
- **A pause in the instant before a dose is sent can't be caught.** That dose goes when the run does,
  however old its weighing is, and even after a signal.
- **Only one run may use a rig at a time.** Nothing locks it, and a second run only refuses if there's
  pigment on the scale by its first weighing. Two that both go ahead can record each other's doses as
  their own, and one may still say `mixed`.
- **A refill that's no larger than the pour can't be told from a fault.** If the canister that's being
  dosed is topped up by that little, it seems to have poured less than the scale shows, which may stop
  the batch. After a larger refill or a removal, nothing checks the scale for that dose, and there's no
  warning.
- **The canisters' allowance comes on top of the tolerance.** A scale that's wrong by no more than the
  tolerance plus `--noise` passes, so a small ingredient can be called mixed though none was poured.
- **A fall below zero isn't seen,** so it isn't taken for a stray pour.
- **A resume doesn't first check that the rest still fits.** It may pour more of one pigment, and only
  then stop for want of another.
- **A tight container leaves no margin.** `--finish` keeps no room for later pigments, an exact rescue
  may fill it to the brim, and a reading above `container_mg` ends the batch, even within `--noise`.
- **A knock on the scale can cut short the wait for a long pour,** since `--patience` only starts afresh
  at a new highest weight.
- **Don't zero the scale before resuming.** The gain is counted from the empty container.
- **Don't use the dispenser while a dose is open.** What leaves that dose's canister is put down to the
  dose, and a fall in any other is a stray pour, which is final.
- **A resume only knows what was saved.** If a stray pour couldn't be saved, its dose is just open. A
  run that's killed, or exits with 3, doesn't save that it saw a canister refilled or fitted. And a disk
  that fails a save partway may refuse to undo it too, so that exit 3 leaves FILE changed. The message
  then says so, and that FILE can still be resumed.

## What's proved

A *weighing* is three samples in a row in which the dispenser is idle, and the scale is stable and
varies by no more than `--noise`. The last sample gives the weight and the canisters' levels. After a
resume or a hold-up, and until the next dose, the old weight may stand for a weighing that's within
`--noise` of it.

**Doses**

- No dose is sent until every earlier dose of the run has been weighed. If a dose doesn't get a 200, the
  run waits for a late pour before it weighs. The HTTP client never sends a dose a second time.
- Each dose follows a check that no signal has come, and that its weighing is at most 10 s old. No
  weighing, save or line of the log comes between that check and the dose.
- No dose asks for more than its pigment lacks, the container has room for, or the canister holds.
- Each dose is for the first pigment that's short. It asks for all that's lacking, if that's at most
  this run's `--finish` times the tolerance. Otherwise, and always with `--finish 1`, it asks for half,
  or for the smallest dose if that's more.
- It only asks for less if there isn't the room or the pigment for that amount. It then asks for enough
  to bring the pigment within its tolerance.

**The record**

- The recorded milligrams add up exactly to the gain since the empty container was weighed. In a
  mixed batch they all belong to pigments. A stopped one may have an `unexplained` amount too. Unless
  the verdict says that the container may hold more or less, every dose has been weighed.
- A gain is only credited to the pigment that was asked for. It's credited to none if any status
  that the run reads until the dose's weighing has another canister lower than before the dose, or than
  in an earlier one of those statuses.
- Without `--scale-only`, no dose is sent, no rescue is begun and no batch is called mixed while the
  scale and a canister disagree. That's when a pigment's two totals, counted as described above, differ
  by more than its tolerance plus `--noise`. A dose that makes them disagree is credited to no pigment.
  A batch that was saved as mixed is printed again without this check.

**The result**

- No batch is begun with a tolerance below `--noise`.
- Only a rescue enlarges the batch. It keeps the recipe's proportions, and lowers no target. It's only
  attempted if the container and the dispenser allow every short pigment to reach its new target, and
  only refused if they don't allow even the smallest enlargement.
- A batch is only called mixed if it has the recipe's ingredients, fits its container, and has each
  pigment within its tolerance of its target. The targets are the recipe times one factor, rounded down
  to whole milligrams, and none is below the recipe. So no two pigments are out of ratio by more than
  their tolerances and that rounding.
- Exit code 0 means mixed, except after `--help`. Exit codes 2 and 3 mean that this run sent no dose,
  and completed no save.

**Saving and resuming**

- A run that keeps a record sends no dose until it has saved that dose as open, with the credits,
  targets, levels and totals from before it. Only a weighing or a stray pour can close the dose. A run
  that ends with it still open can only save it as a stray pour, or as it was, apart from other
  canisters that have been refilled or fitted.
- A resume only goes on with the same ingredients, and never with a batch that it loaded as mixed or as
  having had a stray pour.
- A resume waits for a late pour, and weighs, before any dose. It only goes on once an open dose has
  been credited, once, with the gain since before it, less any earlier dip in the weight. With no open
  dose, that weighing changes no credit and no total.
- FILE's format loses nothing of a batch. That a resume loads the batch unchanged is only tested.

**Where the proofs stop**

- They go by what the devices say at each weighing. They can't show that the scale is right, or that a
  late dose begins within `--grace`. So the paint in a mixed batch can be further off than its table.
- A stray pour is missed if no status shows it: if its canister already showed zero, or is refilled or
  removed before the next status, or was fitted since the last. It can then be credited to the pigment
  that was asked for.
- Each is about one run, from the batch that it loaded to those that it saves. So they don't cover two
  runs that share a rig or a FILE.

## What's only tested

- Reading the command line, the recipe and the devices' replies, and that each request goes to the
  right address. That includes the least `--patience`, the default and the range of `--finish`, the
  order in which mistakes are reported, and counting a level below zero as zero.
- Turning the record into the printed table and messages, and which stops exit with 1 or with 4.
- That the wait for a late pour lasts for `--grace`, and that samples are half a second apart.
- That batches get finished, even where only a smaller dose fits, and that a rescue prefers to make the
  overshot pigment exact.
- The handling of dry doses, a falling weight, `--patience` and Ctrl-C, and which device is blamed.
- That the check before a dose sees every signal that has come, and that a weighing's age is counted from
  the start of its last sample. What's printed and saved when weighing again fails or finds a change.
- That nothing else is taken for a stray pour, and that doses reach a device that closes its connections.
- That `--record` makes a run keep a record, in the FILE that it names. That FILE holds the last save
  after a kill or a power cut, and is put back after a run's first save fails. That a run saves how it
  ended, with the levels that it last read, and saves a stray pour as soon as it sees one.
- That a resume loads the credits, targets and totals that were saved, and whether the batch had an open
  dose, had a stray pour or was mixed.
- Refusing a FILE that exists or is damaged, another name or a smaller container, and an open dose
  whose canister is higher or missing.

The tests run the whole command against fake devices, with partial and late pours, canisters that run
low or are refilled, and a scale that drifts, freezes or misreads. Runs of generated recipes, with
kills and resumes, are compared dose by dose with a plain model. `stet test --thorough` also tries every
single fault that the simulator has for a few short batches, such as a lost request or reply, an outage,
a kill, a failing disk or a power cut, and has a resume finish those that were recorded. Scripts pause
the built command with real signals and a real terminal. It hasn't been tried on real hardware.
