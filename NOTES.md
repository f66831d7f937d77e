# Notes

## Rules that must always hold
The tips in these rules include those in racks.

1. Nothing appears or vanishes. For each ingredient, each sample's DNA and the beads, the wells, the tips and the waste add up to just what was loaded.
2. If any of the tips can't perform a step or be put back, none of them does, and the deck stays as it was.
3. Nothing spills. No well or tip ever holds more than fits in it.
4. No tip draws air. The liquid still reaches the end of the tip when a draw is over.
5. A tip that has touched a sample never enters a shared well, and a shared well never has a trace of a sample.
6. No step gives a shared well an ingredient that it didn't have, even as a trace. If the well has liquid, no step makes it hold a reagent that it didn't hold.
7. Only `REAGENT` and `SHARE` make a well shared, and only the wells that they name. It stays shared until its plate is discarded or the deck is reset.
8. My samples never meet, even as a trace, unless I dispense them into a pool.
9. A used tip never carries a sample over. A pool gains only the samples that I pour into it, and a well that holds a sample has no trace of one that I didn't pour there.
10. A well or a tip that has a sample's DNA holds that sample.
11. No step on the magnet takes beads or bound DNA out of a well, and the DNA stays bound through any number of draws there, until something is added.
12. When liquid is split, the free DNA that goes with it is less than a thousandth from exact, for each sample and in all.
13. A tip that dispenses from above gains no trace, and nothing gets into a well that way that an ordinary dispense couldn't put there.
14. A rack never makes, loses or cleans a tip, and `RETURN` never puts one where there is another. A tip is picked up just as it was returned, with its liquid, DNA, beads and traces.

## Other rules
SPEC.md and README.md give the rest.

**Steps**
- A tip touches every well that it enters, however low the liquid is. One in a rack touches nothing, not even its neighbors or the next tip in its place.
- A step with several faults gets the first of these: `no_plate`; `no_tips`; `mismatch`; `reach`; `shared` or `mixup`; `overfill`, `air`, `short` or `spill`; `carryover`; `foreign`. Within a group, the first tip at fault decides.
- A step whose volumes are all 0 keeps every tip up, and is accepted without changing anything.
- A well spills only above its brim.
- The volume that reaches a height is rounded up to a nanoliter, and a reported height is rounded down to a micrometer.

**Samples and pools**
- Liquid that's drawn from a well holds all that the well did.
- A pool's first sample can be loaded, dispensed or mixed in. Later ones have to be dispensed.
- A well that was emptied of one sample, even a pool, can't start a pool of others.
- A tip that has dispensed into a pool, unless from above, has touched the whole pool, so the rest of its sample can only go where those samples are poured too.
- A portion of a pool can be moved to another well, which doesn't become a pool.
- A reagent can't be loaded into a pool or a well that has a sample, and a sample can't be loaded where there is another.

**Reagents**
- Reagents with the same name are the same, wherever they were loaded. `REAGENT` may add a different one to a shared well.
- `SHARE` gets `ERR shared` for a pool or a well with any trace of a sample, and `ERR empty` for any other plain well that has no liquid. A refusal names the first well at fault, going down each column in turn.
- `ERR foreign` goes by the wells and the tips as they were before the step.
- `ERR kind` names no well, and any well's refusal comes first. A refused line doesn't settle how a name is loaded, and a sample with a binder's name isn't a binder.

**DNA and beads**
- DNA and beads don't count toward the 20,000 samples and reagents. Beads are never foreign to a shared well, though the reagent that brought them can be.
- In a split, the beads are rounded to the nearest thousandth, with halves going up. Any samples may get the odd thousandths of DNA, but the same script always gives the same answer.
- Tips that share a trough take their parts, or blend with it, one after another. Whether its DNA is bound goes by the well before the step, for all of them.
- Loading onto a well's liquid is a blend, and so is drawing into a tip that has some.
- `BLOWOUT`, `DROP` and `DISCARD` put DNA and beads in the waste, even from a dry well or a plate on the magnet.
