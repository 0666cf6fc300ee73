# Reviews

## 2027-01-08, at 357ca32

I ran the built command against pretend devices on real sockets.

- **Runs:** 300 generated batches, with scatter, lost replies, signals, kills, resumes and several values
  of `--finish`. All 1,318 doses and every table matched a model that I wrote from the rules. A recipe
  of 100,000 pigments was rescued, interrupted and resumed in seconds.
- **Devices:** replies that were reset, cut short, redirected, refused or never sent, a 40 s pour, odd
  numbers, drift, leaks and refills. No dose was repeated before a weighing.
- **FILE:** cut at every length, changed at every byte, linked, replaced while in use, and shared.
- **Input and output:** odd names, JSON, options and addresses, and output that's full or closed.

### Bugs, worst first

**1. A stray pour is forgotten if the scale doesn't settle, and the batch is later called mixed.**

- *Input:* `examples/sage.json --record x`, with the practice rig's levels, an unused red at 10000 mg
  and exact doses. From the first dose of white, red drips into the container at 1 mg a second for
  130 s. Its level falls in `/status`, and the scale isn't stable until it stops. Then take red out,
  or refill it to 10000, and run again with `--resume`.
- *Right answer:* exit 4 for a stray pour of red, both times. NOTES.md says that if another canister
  goes down during a dose, that's the first reason reported, and the gain isn't credited. The ticket on
  resuming says that a stray pour is final "once any run has seen one". This run read red's falling
  level for two minutes, and could write FILE.
- *What it did:* the first run exited with 4 and "the scale doesn't settle". The resume sent 25 more
  doses, printed `mixed` with 79844 mg of white, and exited with 0. The container held 130 mg of red and
  79714 of white, which is outside its tolerance. Neither run mentioned red. With `--scale-only` and
  20 mg a second, 2600 mg of red passed for white. If red is left as it is, the resume does stop.

**2. A gain that's just under half of an odd dose isn't counted as dry.** This one is small.

- *Input:* black 18 mg with a tolerance of 5, a smallest dose of 5, and `--scale-only`. Nothing comes
  out, and the scale rises 2 mg with each dose.
- *Right answer:* doses of 9, 8, 7, 6 and 5, and then exit 1 for five dry doses. As NOTES.md asks, each
  gain is within `--noise`, is under half of what was asked (2 is under 2.5), and leaves black short.
- *What it did:* sent two more doses of 5, printed `mixed` with 14 mg and exited with 0, with nothing
  in the container. So did black 43 with a tolerance of 10, a smallest dose of 10, `--noise 5` and 5 mg
  a dose, which ended with 35 mg.

### For the owner to decide

These follow the written rules, but could hurt a user. Unless it says otherwise, the recipe is white
800 mg with a tolerance of 10.

- **Should the check against the canisters be tighter?** Its allowance comes on top of the tolerance.
  With 778 mg poured and the scale at 790, it said `mixed`. So it did for black 20 mg, tolerance 10, with
  default options, a blocked nozzle and a drift of 2 mg a dose, though no black was poured.
- **Should a dose whose canister was refilled or removed give a warning?** With 300 mg poured and a
  500 mg object on the scale, it said `mixed` with 800, and gave none.
- **Should a fall below zero count as a stray pour?** With white 8000, tolerance 200, red went from 0 to
  -150 during a dose. It said `mixed`, with the red credited to white. A stray pour of 150 mg that
  couldn't be saved ended the same way, after a refill and a resume.
- **Should a resume first check that the rest still fits?** After a rescue and Ctrl-C, with the green
  canister now empty, it poured 800 mg more white, and only then stopped for want of green.
- **Should `--finish` leave room for later pigments?** White 800 (tolerance 50) and black 200 (10), in a
  container of 1000, with doses 5% high, is mixed by default. With `--finish 10`, white ends at 819, and
  the batch stops with exit 1 for want of room.

These limits are already settled, and do what README.md warns of:

- A dose that began after `--grace` left 1600 mg in a batch that was called mixed with 800. So did two
  runs at once.
- Zeroing the scale before a `--scale-only` resume gave `mixed` with 797 mg, when 1197 was poured.
- A fall of 1 mg in an unused canister, while a dose was open, ended the batch for good.
- A refill of 100 mg during a pour of 800 stopped a good batch with exit 4.
