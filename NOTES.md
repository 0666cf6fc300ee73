# Notes

## Open questions about the spec
- **What do the devices' APIs look like?** The spec doesn't say, so README.md defines small ones.
  Real devices will need changes in src/dispenser.stet and src/scale.stet.
- **How late can an unanswered dose begin?** No reading can show that a dose is still on its way.
  We assume that it begins within `--grace` (10 s) of the request ending, or never.
- **How close is close enough?** Each ingredient has a tolerance in the recipe. It stays the same
  number of milligrams when the batch is enlarged, which errs on the strict side.
- **Should a stopped batch be resumed?** The spec doesn't ask for it, so nothing is saved, and a run
  only starts on an empty container.

## Rules that must always hold
1. An unanswered dose is never repeated before the scale has settled and been read.
2. The recorded milligrams add up exactly to the gain that the scale measured.
3. A rescue is attempted only if it fits the container and the remaining pigment.
4. No dose asks for more than its pigment still lacks, the container has room for, or the canister
   holds.
5. A batch is only called mixed if every pigment is within its tolerance of the recipe, with all of
   them enlarged by the same factor.
