# Reviews

## 2027-01-08, at 357ca32

I ran the built command against pretend devices on real sockets.

- **Runs:** 300 generated batches, with scatter, lost replies, signals, kills, resumes and several values
  of `--finish`. All 1,318 doses and every table matched a model that I wrote from the rules. A recipe
  of 100,000 pigments was rescued, interrupted and resumed in seconds.
- **Devices:** replies that were reset, cut short, redirected, refused or never sent, a 40 s pour, odd
  numbers, drift, leaks and refills. No dose was repeated before a weighing.
- **FILE:** cut at every length, changed at every byte, linked, replaced while in use, and shared.
- **Input and output:** odd names, JSON, options and addresses, and output that's full or closed.

### Bugs, worst first

**1. A stray pour is forgotten if the scale doesn't settle, and the batch is later called mixed.**

- *Input:* `examples/sage.json --record x`, with the practice rig's levels, an unused red at 10000 mg
  and exact doses. From the first dose of white, red drips into the container at 1 mg a second for
  130 s. Its level falls in `/status`, and the scale isn't stable until it stops. Then take red out,
  or refill it to 10000, and run again with `--resume`.
- *Right answer:* exit 4 for a stray pour of red, both times. NOTES.md says that if another canister
  goes down during a dose, that's the first reason reported, and the gain isn't credited. The ticket on
  resuming says that a stray pour is final "once any run has seen one". This run read red's falling
  level for two minutes, and could write FILE.
- *What it did:* the first run exited with 4 and "the scale doesn't settle". The resume sent 25 more
  doses, printed `mixed` with 79844 mg of white, and exited with 0. The container held 130 mg of red and
  79714 of white, which is outside its tolerance. Neither run mentioned red. With `--scale-only` and
  20 mg a second, 2600 mg of red passed for white. If red is left as it is, the resume does stop.

**2. A gain that's just under half of an odd dose isn't counted as dry.** This one is small.

- *Input:* black 18 mg with a tolerance of 5, a smallest dose of 5, and `--scale-only`. Nothing comes
  out, and the scale rises 2 mg with each dose.
- *Right answer:* doses of 9, 8, 7, 6 and 5, and then exit 1 for five dry doses. As NOTES.md asks, each
  gain is within `--noise`, is under half of what was asked (2 is under 2.5), and leaves black short.
- *What it did:* sent two more doses of 5, printed `mixed` with 14 mg and exited with 0, with nothing
  in the container. So did black 43 with a tolerance of 10, a smallest dose of 10, `--noise 5` and 5 mg
  a dose, which ended with 35 mg.

### For the owner to decide

These follow the written rules, but could hurt a user. Unless it says otherwise, the recipe is white
800 mg with a tolerance of 10.

- **Should the check against the canisters be tighter?** Its allowance comes on top of the tolerance.
  With 778 mg poured and the scale at 790, it said `mixed`. So it did for black 20 mg, tolerance 10, with
  default options, a blocked nozzle and a drift of 2 mg a dose, though no black was poured.
- **Should a dose whose canister was refilled or removed give a warning?** With 300 mg poured and a
  500 mg object on the scale, it said `mixed` with 800, and gave none.
- **Should a fall below zero count as a stray pour?** With white 8000, tolerance 200, red went from 0 to
  -150 during a dose. It said `mixed`, with the red credited to white. A stray pour of 150 mg that
  couldn't be saved ended the same way, after a refill and a resume.
- **Should a resume first check that the rest still fits?** After a rescue and Ctrl-C, with the green
  canister now empty, it poured 800 mg more white, and only then stopped for want of green.
- **Should `--finish` leave room for later pigments?** White 800 (tolerance 50) and black 200 (10), in a
  container of 1000, with doses 5% high, is mixed by default. With `--finish 10`, white ends at 819, and
  the batch stops with exit 1 for want of room.

These limits are already settled, and do what README.md warns of:

- A dose that began after `--grace` left 1600 mg in a batch that was called mixed with 800. So did two
  runs at once.
- Zeroing the scale before a `--scale-only` resume gave `mixed` with 797 mg, when 1197 was poured.
- A fall of 1 mg in an unused canister, while a dose was open, ended the batch for good.
- A refill of 100 mg during a pour of 800 stopped a good batch with exit 4.

## 2027-01-08, at bb03501

The code is as it was, so both bugs above are still open. I ran the built command where that review didn't.

- **A terminal:** Ctrl-C, Ctrl-S, Ctrl-Z, a hang-up, `nohup`, and 108 signals timed to land in a weighing.
- **A lifelike rig:** 150 generated batches with a scale that lags and flickers, slow and late pours,
  kills and resumes. No two of the 890 doses overlapped, and each total was within `--noise` of the truth.
- **HTTP:** kept-alive, chunked, gzipped, cacheable, doubled and trickled replies, HTTP/1.0, 1xx and 429.
- **FILE:** one saved before `--finish` existed, a pipe, a size limit, odd paths, and a folder that's
  renamed during a run. README.md's example of a resume gives its table.

Unless it says otherwise, the recipe is white 800 mg with a tolerance of 10, with exact doses and no options.

### Bugs, worst first

**1. A paused run sends a new dose after Ctrl-C or SIGTERM.**

- *Input:* on a terminal, press Ctrl-S during the first dose, which pauses the output. Six seconds later,
  with that dose weighed and the dispenser idle, press Ctrl-C.
- *Right answer:* no further dose, and a table with 400 mg. README.md says that Ctrl-C "stops once the
  current dose has been weighed", and NOTES.md says the same of SIGTERM. Pigment can't be taken back out.
- *What it did:* sent a dose of 200 after the Ctrl-C, and stopped with 600 mg, in four tries of four.
- *Also:* run `examples/sage.json` with a scale that takes 0.2 s to reply. Press Ctrl-Z during the last read
  of the empty container, and type `kill %1` ten seconds later. It then poured 40000 mg of white.
  With `--record`, neither kind of pause led to a dose after the signal.

**2. No dose reaches a dispenser that closes each connection just after its reply.**

- *Input:* a dispenser that answers as README.md asks, with `HTTP/1.1 200` and a `Content-Length`. It
  takes one request for each connection, and closes it 1 ms after replying, with no `Connection: close`.
- *Right answer:* mixed with 797 mg, as when that header is there. HTTP expects the header of such a
  server, but README.md doesn't ask for it. The command's own reads work, and so does a dose from curl.
- *What it did:* lost all five doses, and exited with 1 after 66 s, saying "5 doses of white in a row poured
  nothing". With 10 ms before the close, so did a run with `--record`, and its resume.

**3. A steady scale is reported as "the scale doesn't settle".**

- *Input:* press Ctrl-Z during the first read after a dose, and type `fg` 125 s later. Or, from the first
  dose on, have every third `/status` answer 503. Every reading is stable, at 400 mg.
- *Right answer:* after `fg`, finish the weighing and go on, or at least don't blame the scale. With the
  503s, name the dispenser. SPEC.md has it explain why it stopped, and the scale did nothing wrong.
- *What it did:* exited with 4 and that message, which loses the batch if there's no `--record`. With the
  503s, two runs of three never mentioned the dispenser.

**4. A second SIGTERM or SIGHUP doesn't quit.** This one is small, and it may be NOTES.md that's wrong.

- *Input:* the scale stays unstable after the first dose. Send either signal three times, 2 s apart.
- *Right answer:* the second ends the run at once, as a second Ctrl-C does. NOTES.md says that they're
  "handled like Ctrl-C".
- *What it did:* waited out the two minutes of `--patience`, and printed the table.

### For the owner to decide

- **Should an old weighing be taken again before a dose?** I paused the output with Ctrl-S, took the
  container off, and pressed Ctrl-Q three minutes later. It poured 200 mg with no container there, before
  reading either device, and then exited with 4. It did so with `--record` too.
- **Should a canister that's fitted during a dose be watched?** With white 8000, tolerance 200, red
  appeared at 10000 mg and fell by 150 into the container. It said `mixed`, with the red credited to white.
  README.md's list of missed stray pours doesn't have this one.
- **Should an exact rescue leave some room to spare?** Take white 800 (tolerance 20), black 100 (10) and
  red 100 (10), with `--finish 20`. Black pours 111, and red pours 1 mg extra. That's mixed in a container
  of 1109, but "can't be saved" in one of 1110, which the exact rescue fills to the brim.
- **Should a full container allow for `--noise`?** With `--finish 10`, a container of 800, exactly 800 mg
  poured and a reading of 801, the batch "can't be saved". A resume with the scale at 800 says the same.
- **Should a knock on the scale cut short the wait for a long pour?** With `--patience 10s`, a brief knock
  of 1000 mg left no new high to reach. It exited with 4 while the weight was still rising steadily.

## Since those reviews

The stray pour, and the second review's bugs 1 to 3, are fixed. An old weighing is now taken again, and a
canister that's fitted during a dose is watched. The owner settled the rest as the program has it, and
NOTES.md and README.md's limits say how.
