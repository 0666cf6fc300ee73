# dispense

This command mixes a batch of paint with a pigment dispenser and a scale, both controlled over HTTP.
Pigment can't be taken back out, so each dose asks for only half of what a pigment still lacks. After
each dose, answered or not, the command weighs the container and *credits* the gain to that pigment,
which means counting it as poured. If a pigment overshoots, the command tries a *rescue*, in which it
enlarges the others to match. It ends by printing the actual recipe, or why the batch can't be saved.

## Mixing a batch

Write a recipe such as [examples/sage.json](examples/sage.json). It has a `name`, the `container_mg`
that the container can hold, and `ingredients`, each with a `pigment`, its `mg` and a `tolerance_mg`.
Weights are whole milligrams, up to a tonne.

Put an empty container on the scale, zero the scale, and run the command with the devices' addresses.
This example starts a pretend dispenser and scale, mixes for about a minute, and then stops them:

    stet build
    export DISPENSER_URL=http://127.0.0.1:8700 SCALE_URL=http://127.0.0.1:8700
    python3 examples/practice_rig.py 8700 & rig=$!
    sleep 1
    tmp/main examples/sage.json
    kill $rig

Each dose is logged on standard error. The pretend rig loses one reply and pours too much black, so the
batch is rescued, and standard output gets this table:

    Sage 12: mixed
    pigment  recipe mg  target mg  poured mg  off by
    white        80000      88000      87873    -127
    green        16000      17600      17574     -26
    black         4000       4400       4400       0
    total       100000     110000     109847    -153

A batch that stopped may also have an `unexplained` row, for weight that's credited to no pigment.

Ctrl-C stops the run once the current dose has been weighed, and prints the table. A second one quits
at once. Neither stops a pour that has begun.

To check a recipe away from the rig, run it with no addresses set. `DISPENSER_URL isn't set` then means
that no mistake was found, though only the rig can say whether its canisters hold enough.

| Exit code | Meaning |
|-|-|
| 0 | The batch is mixed. |
| 1 | It can't be finished as things are. The table says what's in the container. |
| 2 | The command line, an address, the recipe or the record is wrong. This run sent no dose. |
| 3 | This run sent no dose, because a device isn't ready, the container isn't empty or as it was saved, the dispenser can't make the recipe, or the record can't be written. |
| 4 | It stopped, and what's in the container isn't known. The table has what was weighed. |

## Resuming a batch

With `--record FILE`, a batch that stops or is killed can go on once you've fixed the cause. This
example starts a fresh rig, stops the run partway as Ctrl-C would, and resumes it to get the same table:

    rm -f tmp/sage.rec
    python3 examples/practice_rig.py 8700 & rig=$!
    sleep 1
    tmp/main examples/sage.json --record tmp/sage.rec & run=$!
    sleep 30; kill $run; wait $run
    tmp/main examples/sage.json --record tmp/sage.rec --resume
    kill $rig

A resume weighs first, and judges any *open* dose, which is one that may have been sent but isn't
credited in FILE. It goes by its own options. The recipe's name and ingredients can't change, but
`container_mg` may grow, and a rescue that didn't fit is then tried again.

## Options

| Option | Default | Meaning |
|-|-|-|
| `--grace TIME` | 10s | How late the dispenser may begin a dose that went unanswered |
| `--patience TIME` | 2m | How long to wait for a settled reading. At least 2s |
| `--noise N` | 2 | How many milligrams the scale may flicker by at rest. No tolerance may be less |
| `--finish N` | 1 | Ask for the rest in one dose once a pigment lacks N times its tolerance or less. From 1 to 1000 |
| `--scale-only` | off | Don't check the scale against the canisters, for a dispenser that only estimates their levels |
| `--record FILE` | none | Keep the batch in FILE as it goes. A new batch refuses a FILE that exists |
| `--resume` | off | Go on with the batch in FILE |

Halving leaves each pigment a little short. For 800 mg with a tolerance of 10, the default takes seven
doses and ends at 797 mg, while `--finish 10` sends 400, 200, 100 and 100.

**A larger `--finish` needs spare room,** since it overshoots more often. In a model whose doses scatter
by 5%, Sage 12 in a container of just its own size ends mixed 100% of the time with N = 1, 85% with 2
and 59% with 10. With 0.5% to spare, all three are 100%.

## When the scale isn't believed

A *weighing* is three samples in a row, half a second apart, in which the dispenser is idle and the
scale is stable and varies by no more than `--noise`. The last sample gives the weight and the
canisters' levels. A batch stops with exit code 4 if a dose can't be weighed, if the weight falls, or
in these three cases:

- **The scale and a canister disagree.** Each pigment has two totals: what it has been credited with,
  and how far its canister fell during its doses. They may differ by its tolerance plus `--noise`.
- **Another canister falls while a dose is open.** This is a *stray pour*. The scale can't tell the two
  pigments apart, so not even a resume goes on.
- **The container was disturbed during a pause.** If Ctrl-Z, Ctrl-S or a slow disk leaves a weighing
  over 10 s old, the run weighs again before it doses. It stops if it can't, or if the weight has
  changed by more than `--noise`.

[NOTES.md](NOTES.md) has the finer rules.

## What the devices have to do

| Device | Request | Reply |
|-|-|-|
| Dispenser | `GET /status` | `{"busy": false, "min_dose_mg": 10, "remaining_mg": {"white": 200000}}` |
| Dispenser | `POST /doses` with `{"pigment": "white", "mg": 500}` | 200, once the pour is over |
| Scale | `GET /reading` | `{"mg": 500, "stable": true}` |

The dispenser has to be `busy` while it pours, and a canister's level may only fall when that pigment
is poured. The scale has to notice a pour within a second of its end.

## Limits

- A dose has to begin within `--grace` of its request ending, or never. A later one is poured as well as
  its repeat, and may land after the batch has been called mixed.
- Only one run may use a rig at a time, and nothing locks it. Two that both find the container empty can
  credit each other's doses, and one may still say `mixed`.
- A pause in the instant before a dose is sent can't be caught. That dose goes when the run does,
  however old its weighing is, and even after a signal.
- If each save takes over 10 s and the levels keep changing, a run keeps weighing and never doses.
- A knock on the scale can cut short the wait for a long pour, since only a new highest weight extends it.
- A refill that's no larger than the pour looks like a fault, and may stop the batch. After a larger
  refill or a removal, nothing checks the scale for that dose, and there's no warning.
- A scale that's wrong by no more than the tolerance plus `--noise` passes, so a small ingredient can be
  called mixed though none was poured.
- A stray pour is missed, and can be credited to the dose, if no status shows it. That happens if its
  canister was already at zero or below, was fitted since the last status, or is refilled or removed
  before the next.
- A tight container leaves no margin. `--finish` keeps no room for later pigments, a rescue may fill it
  to the brim, and a reading above `container_mg` ends the batch, even within `--noise`.
- Don't zero the scale before resuming, since the gain is counted from the empty container.
- Don't use the dispenser while a dose is open. What leaves that dose's canister is put down to the
  dose, and a fall in any other is a stray pour.
- A resume doesn't first check that the rest still fits. It may pour more of one pigment, and only then
  stop for want of another.
- A resume only knows what was saved. If a stray pour couldn't be saved, its dose is just open. A run
  that's killed, or exits with 3, doesn't save that it saw a canister refilled or fitted.
- A disk that fails a save may refuse to undo it too, so that exit 3 leaves FILE changed. The message
  then says so, and FILE can still be resumed.
- If the table can't be written, the run ends with 101 or by SIGPIPE, even if the batch was mixed. The
  log still has each dose that was credited.

## What's proved

The compiler proves these rules for one run at a time. They go by what the devices say, so they can't
show that the scale is right, and the paint can be further off than its table. After a resume or a
pause, the old weight may stand for one that's within `--noise` of it, until the next dose.

- No dose is sent until every earlier one has been weighed. After an unanswered dose, the run waits for
  a late pour before it weighs. The HTTP client never repeats a dose.
- Each dose follows a check that no signal has come and that its weighing is at most 10 s old, with no
  weighing, save or line of the log in between.
- No dose asks for more than its pigment lacks, the container has room for, or the canister holds.
- Each dose is for the first pigment that's short. It asks for the rest where `--finish` applies, and
  otherwise for half, or the smallest dose if that's more. Only if that doesn't fit does it ask for
  less, and then for enough to reach the tolerance.
- The recorded milligrams add up exactly to the measured gain, and none are unexplained in a mixed
  batch. Unless the verdict says that the container may hold more or less, every dose has been weighed.
- A gain is only credited to the pigment that was asked for.
- A dose, even a resumed one, is called a stray pour if, and only if, a status before its weighing has
  another canister lower than before the dose, or than in an earlier status. It then gets no credit.
- Without `--scale-only`, a dose that makes the scale and a canister disagree gets no credit, and
  nothing is dosed, rescued or newly called mixed while they disagree.
- Only a rescue enlarges the batch, and it lowers no target. It's only attempted if the container and the
  dispenser allow every short pigment to reach its new target, and only refused if even the smallest
  enlargement doesn't fit.
- No batch is begun with a tolerance below `--noise`. One is only called mixed if it fits its container
  and each pigment is within its tolerance of its target. The targets are the recipe times one factor,
  rounded down, and none is below the recipe.
- Exit code 0 means mixed, except after `--help`. Codes 2 and 3 mean that this run sent no dose and
  completed no save.
- A run that keeps a record saves each dose as open before sending it, with all that it will be judged
  by. Only a weighing or a stray pour closes it, and FILE's format loses nothing.
- A resume only goes on with the same ingredients, and never with a batch that it loaded as mixed or as
  a stray pour. Before any dose, it waits for a late pour, weighs, and credits an open dose exactly once.
  With no open dose, that weighing changes no credit.

## What's only tested

The tests run the whole command against fake devices, compare generated batches with a plain model, and
try every single fault that the simulator has on a few short batches. Scripts try the built command with
real signals and the largest recipes. It hasn't been tried on real hardware. Only the tests show that:

- The command line, the recipe and the replies are read correctly, and each request reaches the right
  device, even one that closes its connections.
- The table and the messages are right, including which device is blamed and which stops exit with 1 or 4.
- Batches get finished, and a rescue prefers to make the overshot pigment exact.
- Waits last as long as they should, a weighing's age is counted from the right moment, and the check
  before a dose sees every signal.
- Doses that pour nothing, a falling weight, a disturbed container, `--patience` and Ctrl-C are handled
  as described.
- `--record` keeps a record in FILE, which outlasts a kill or a power cut, and is put back if a run's
  first save fails. A run saves how it ended, and saves a stray pour as soon as it sees one.
- A resume loads what was saved. A FILE that's damaged or is for another recipe is refused, and so is an
  open dose whose canister is higher or missing.

## Reading the code

Start with src/main.stet, and then the main loop in src/mixing.stet. The tests of whole runs are in
src/scenes/. `stet prove --thorough` and `stet test --thorough --scripts` check everything.
