# Notes

## Open questions about the spec
None.

## Rules that must always hold
These hold across all of a batch's runs, with the gain counted from the empty container. README.md
explains the terms.

1. An unanswered dose is never repeated before the scale has settled and been read.
2. The table, with its `unexplained` row, adds up exactly to the gain that the scale measured.
3. A rescue is attempted only if it fits the container and the remaining pigment.
4. No dose asks for more than its pigment still lacks, the container has room for, or the canister
   holds.
5. A batch is only called mixed if every pigment is within its tolerance of the recipe, with all of
   them enlarged by the same factor.
6. Without `--scale-only`, no dose is sent and no batch is called mixed once a pigment's two totals,
   what the scale credits to it and how far its canister fell, differ by more than its tolerance plus
   `--noise`. A resume prints a batch that was saved as mixed without judging it again.
7. With `--record`, no dose is sent until FILE has it as open, so no kill can make a resume repeat it
   unweighed, lose it or credit it twice.
8. A stray pour is final: a batch in which a run saw one, and could save that, gets no further dose and
   is never called mixed.
9. A run that exits with 2 or 3 has sent no dose, leaves FILE as it was, and creates none.
10. A pigment that lacks `--finish` times its tolerance or less, by its current target, is asked for all
    of that in one dose, if rule 4 allows.
11. No dose follows Ctrl-C, SIGTERM or SIGHUP, or goes by a weighing that's over 10 s old. Only the
    instant before a dose is sent can't be covered.

## Other rules

### Beginning
- A recipe is refused if it has an unknown field, repeats a pigment or adds up to more than its
  `container_mg`. A tolerance must be less than its ingredient, and at least the smallest dose.
- Mistakes are reported in this order: the options, an unreadable recipe, a tolerance below `--noise`,
  a recipe that's larger than its container, `--record` and its FILE, and the addresses.
- A run waits for `--grace` before its first weighing, in case a killed run's dose is on its way.
- The container counts as empty if the scale shows zero, give or take `--noise`.
- A recipe or a rescue only fits if each short pigment can reach its full target.

### Dosing
- Pigments are poured in the recipe's order, and each is left alone once it's within its tolerance.
- Each request has a connection of its own. A dose is unanswered unless it gets a 200 within 30 s.
- If the usual dose doesn't fit, the dose is the least that reaches the tolerance. If that doesn't fit
  either, the batch stops, and the reason goes by that dose.
- The levels are taken afresh at each weighing, so a refill or a removal counts from then, and a low
  canister is used until it can't supply the next dose. A level below zero counts as zero.
- Five dry doses in a row stop the batch. A dose is dry if it pours nothing, or if its gain is within
  `--noise`, is under half of what was asked, rounded down, and leaves the pigment short. That gain is
  still credited. A resume counts afresh, but a run that weighs again doesn't.
- A rescue makes the overshot pigment exact. If that doesn't fit, it leaves that pigment at the top of
  its tolerance. Tolerances stay the same number of milligrams.

### Weighing
- `--patience` covers failed reads, which are tried again, and the second that settling takes. It starts
  afresh when the weight reaches a new high with the dispenser busy, after Ctrl-Z and `fg`, and after a
  stray pour. Once it has run out, the next sample with a fault ends the wait, so a steady rig is weighed
  however slowly it replies. That fault is reported, and so is any failure to read the dispenser.
- A weighing's age counts from when its last sample was begun, and includes time that the computer spends
  asleep. An old one is taken again, without `--grace`, before a dose or a rescue, but not before the
  batch is called mixed or is stopped for want of room or pigment.
- A resume with no open dose, or a run that weighs again, goes on if the weight is within `--noise` of the
  old one, and the difference goes into the next dose's gain. Otherwise the resume exits with 3, and the
  run prints the difference as `unexplained`. Either way, a resume goes on once the container is back.
- A dip of up to `--noise` below what has been poured is made up before any pigment is credited. A
  deeper one stops the batch.

### Judging a dose
- A dose after which its canister is higher or missing is left out of both totals. If it's a resume that
  finds that, the dose fails, with exit 4.
- A dose that stops the batch with exit 4 stays open, any gain that was weighed is `unexplained`, and
  earlier credits stay. A resume judges it again by the weight and levels from before it, except that the
  other canisters count as that run last read them.
- If a dose gives several reasons to stop, the first of these is reported: a stray pour, the weight fell,
  the two totals differ, a resumed dose's canister is higher or missing, and five dry doses.
- Any status that shows another canister lower than when it was last read is a stray pour, even if the
  level recovers or the scale can't be read. A canister that's fitted counts from its first status. The
  run saves the stray pour at once and then tries to weigh it, but reports only the stray pour if it
  can't. Ctrl-C cuts that weighing short only if the dose was an earlier run's.
- `--scale-only` turns off just the comparison of the totals, which are still kept, and the check of a
  resumed dose's canister.

### Stopping and resuming
- SIGTERM and SIGHUP are handled like a first Ctrl-C, even when they're repeated. The run then ends by
  its signal, and not with one of its exit codes.
- FILE is written before each dose and before the table is printed, so a new batch only finds that it
  can't be written after its first weighing.
- A failed save stops the run, with exit 3 if it's the run's first, and otherwise with the table and exit 1.
  A reason for exit 4 outranks both, and is printed with the table and the failed save. A batch whose last
  save fails isn't called mixed until a resume has saved it.
- A resume of a mixed batch prints its table again and exits with 0. One of a stray pour repeats its table
  and message, and exits with 4. Neither needs the addresses.
- A resume refuses ingredients in another order, and a `container_mg` that's less than FILE's. The
  layout of the recipe's JSON doesn't matter.
- Credits, enlarged targets and totals carry over, and the table covers the whole batch. A resume compares
  every pigment's totals after it has checked the weight or judged the open dose, and exits with 4 if any
  differ by too much. An open dose that passed stays credited.
