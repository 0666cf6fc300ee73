# Notes

## Open questions about the spec
None.

## Rules that must always hold
These hold across all of a batch's runs, with the gain counted from the empty container. FILE is the one
that `--record` names.

1. An unanswered dose is never repeated before the scale has settled and been read.
2. The table, with its `unexplained` row, adds up exactly to the gain that the scale measured.
3. A rescue is attempted only if it fits the container and the remaining pigment.
4. No dose asks for more than its pigment still lacks, the container has room for, or the canister
   holds.
5. A batch is only called mixed if every pigment is within its tolerance of the recipe, with all of
   them enlarged by the same factor.
6. Without `--scale-only`, no dose is sent and no batch is called mixed once a pigment's two totals,
   what the scale credits to it and how far its canister fell, differ by more than its tolerance plus
   `--noise`. A resume prints a batch that was saved as mixed without judging it again.
7. With `--record`, no dose is sent until FILE has it as open, so no kill can make a resume repeat it
   unweighed, lose it or credit it twice.
8. A stray pour is final: a batch in which a run saw one, and could save that, gets no further dose and
   is never called mixed.
9. A run that exits with 2 or 3 has sent no dose, leaves FILE as it was, and creates none.
10. A pigment that lacks `--finish` times its tolerance or less, by its current target, is asked for all
    of that in one dose, if rule 4 allows. Without `--finish`, that never applies.
11. No dose follows Ctrl-C, SIGTERM or SIGHUP, or goes by a weighing that's over 10 s old. Only the
    instant before a dose is sent can't be covered.

## Other rules
- Pigments are poured in the recipe's order, and each is left alone once it's within its tolerance.
- A tolerance must be less than its ingredient, and at least `--noise` and the dispenser's smallest
  dose.
- A recipe with an unknown field or a repeated pigment is refused, and so is one that adds up to more
  than its `container_mg`.
- Mistakes are reported in this order: the options, an unreadable recipe, a tolerance below `--noise`,
  a recipe that's larger than its container, `--record` and its FILE, and the addresses.
- A dose is unanswered unless it gets a 200 within 30 s. That includes a dose that's refused.
- A run waits for `--grace` before its first weighing, in case a killed run's dose is on its way.
- The container counts as empty if the scale shows zero, give or take `--noise`.
- The scale has settled when three samples in a row, half a second apart, are stable and within
  `--noise` of each other, with the dispenser idle. The last one is recorded.
- Once a run is waiting for that, failed reads are tried again until `--patience` runs out. It starts
  afresh whenever the dispenser is busy and the weight reaches a new high, and when a run that was
  suspended is continued. Settling takes a second, which counts toward it.
- When patience has run out, the wait ends at the next sample that shows a fault, and that's the reason
  given. So a steady rig is weighed however slowly it replies. If any of the dispenser's reads failed
  during the wait, that's reported too.
- A weighing's age counts from when its last sample was begun, since that gives the levels as well as
  the weight. Time that the computer spends asleep counts.
- An old weighing is taken again before a rescue too, but not before the batch is called mixed, or is
  stopped for want of room or pigment. That doesn't wait for `--grace`, or count dry doses afresh.
- A rescue makes the overshot pigment exact. If that doesn't fit, it enlarges the batch just enough
  to leave that pigment at the top of its tolerance.
- A recipe or a rescue fits if each short pigment can reach its full target. It doesn't count on
  pigments ending at the bottom of their tolerances.
- A tolerance stays the same number of milligrams when the batch is enlarged.
- The canisters' levels are taken afresh at each weighing, so a refill or a removal counts from then.
  If one runs low during a batch, dosing goes on until it can't supply the next dose.
- If there isn't the room or the pigment for half of what's lacking, or for all of it where `--finish`
  applies, the dose is the least that reaches the tolerance. If that doesn't fit either, the batch
  stops, and the reason goes by that dose.
- Five doses in a row that pour nothing stop the batch. A dose counts as that too if its gain is within
  `--noise`, is under half of what was asked, rounded down, and leaves the pigment short. The gain is
  still recorded.
- A dip of up to `--noise` below what has been poured is made up before any pigment is credited. A
  deeper one stops the batch.
- From a dose until its weighing, a resume's included, any status that shows another canister lower than
  when it was last read is a stray pour, even if the scale can't be read just then. A canister that was
  missing at the weighing before the dose counts from the first status that shows it.
- A stray pour is saved as soon as it's seen. The run then tries to weigh, with its `--patience` afresh,
  and that gain is `unexplained`. If it can't weigh, it still reports only the stray pour.
- A run that exits with 4 and leaves a dose open saves the levels at which it last read the other
  canisters, so a resume goes by those.
- If a dose gives several reasons to stop, the first of these is reported: another canister went down,
  the weight fell, the two totals differ, a resumed dose's canister is higher or missing, and five doses
  poured nothing.
- `--scale-only` turns off just the comparison of the totals, and the check of a resumed dose's canister.
  The levels still limit doses and rescues, and still show a stray pour.
- SIGTERM and SIGHUP are handled like a first Ctrl-C. The run then ends by that signal, and not with one
  of its exit codes. Only Ctrl-C quits at once when it's repeated.
- FILE is written before each dose, at a stray pour, and before the table is printed. So a new batch only
  finds that it can't be written after its first weighing.
- Exit 4 outranks exit 3 when FILE can't be written. A resume that has sent no dose, finds a reason for
  exit 4 and then fails to save prints the table and both messages.
- A batch whose last save fails isn't called mixed until a resume has saved it.
- Putting the ingredients in another order changes the recipe. Laying out its JSON differently doesn't.
- `container_mg` can't be less than it was when FILE was last written.
- A resume compares every pigment's totals after it has checked the weight or judged the open dose. An
  open dose that passes is credited, even if another pigment's totals then stop the batch.
