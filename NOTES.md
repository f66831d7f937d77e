# Notes

## Open questions
- Should a first line that looks like HTTP get a reply? It closes the connection with none, even if it has a carriage return inside it, as `# see HTTP/1.1\rRESET` does. The server library does that to keep web pages out, so a reply would mean turning that check off.

## Rules that must always hold
1. No liquid appears or vanishes. For every ingredient, the wells, the tips and the waste add up to what was loaded, to the nanoliter. Here and below, the tips include those in racks.
2. A tip that has touched a sample never enters a shared reagent.
3. If any of the eight tips can't perform a step, none of them does, and the deck stays as it was.
4. Nothing spills. No well or tip ever holds more than fits in it.
5. No tip draws air. The liquid still reaches the end of the tip when a draw is over.
6. My samples never meet, even as a trace, unless I dispense them into a pool.
7. A used tip never carries a sample over. A pool gains only the samples that I pour into it, and a well that holds a sample has no trace of one that I didn't pour there.
8. No step gives a shared well an ingredient that it didn't have, even as a trace.
9. A well that I've marked with `SHARE` never has a trace of a sample, and stays shared until its plate is discarded or the deck is reset.
10. Only `REAGENT` and `SHARE` make a well shared, and only the wells that they name.
11. No DNA or beads appear or vanish. For each, the wells, the tips and the waste add up to what was loaded.
12. A well or a tip that has a sample's DNA holds that sample.
13. No step on the magnet takes beads or bound DNA out of a well.
14. A tip that dispenses from above gains no trace, and nothing gets into a well that way that an ordinary dispense couldn't put there.
15. `RETURN` neither makes nor loses a tip, and never puts one where there is another.
16. If any of the tips can't be put back, none of them is.
17. A rack never cleans a tip. It's picked up just as it was returned, with its liquid, DNA, beads and traces.
18. If a well's DNA is bound, no number of draws on the magnet takes any of it, until something is added.
19. When liquid is split, the free DNA that goes with it is less than a thousandth from exact, for each sample and in all.
20. No step makes a shared well that has liquid hold a reagent that it didn't hold.

## Other rules
- A tip touches every well that it draws from, dispenses into or mixes, however low the liquid is. Both then have a trace of all that either had.
- The exception is `ABOVE`. That dispense is refused just as it would be without, and leaves the wells just the same, so they still get the tips' traces. The tips gain none, from the wells or from each other.
- If a tip and a well both have samples, they have to be the same ones, unless the tip is dispensing into a pool. That goes for tips that share a trough, too.
- A pool's first sample can be loaded, dispensed or mixed in. Later ones have to be dispensed.
- A well or a tip *holds* a sample or a reagent that was loaded or poured into it, however diluted, until it has neither liquid nor DNA. Liquid that's drawn from a well holds all that the well did. Any other trace of a sample is *stray*, and a step that would break rule 7 with one gets `ERR carryover`. A report shows both as `trace`.
- So a well that was emptied of one sample, even a pool, can't start a pool of others. Stray traces may go into a plain well that holds no sample.
- Samples do meet in the waste, which nothing is ever drawn from.
- A step whose volumes are all 0 keeps every tip up, and is accepted without changing anything.
- A tip that has dispensed into a pool, unless from above, has touched the whole pool, so the rest of its sample can only go where those samples are poured too.
- A portion of a pool can be drawn and moved to another well, which doesn't become a pool.
- `SHARE` moves and loads nothing, and makes each well a shared reagent in every way. Until then, a mix that the robot made is a plain well, and a used tip may go back into it.
- `SHARE` gets `ERR shared` for a pool or a well with any trace of a sample, and `ERR empty` for any other well that has no liquid. But a well that's already shared is always accepted. A refusal names the first well at fault, going down each column in turn.
- A step gets `ERR foreign` if a tip would enter a shared well with a reagent, even a trace, that the well's report didn't list before the step. So does one in which a tip holds a reagent, and its shared well has liquid but doesn't hold that reagent before the step. It names the first tip that's foreign in either way. Any other reason to refuse the step comes first, whichever tip is the cause.
- Reagents with the same name are the same, wherever they were loaded. `REAGENT` may add a different one to a shared well, and steps may combine them in wells that aren't shared.
- Emptying a well doesn't clean it, and a shared reagent or a pool stays one until its plate is discarded.
- A reagent can't be loaded into a pool or a well that has a sample, and a sample can't be loaded where there is another.
- Each sample needs a name of its own, which stays taken until a reset.
- A reagent's name is always loaded the same way until a reset: plain, `BINDS` or `BEADS`. `ERR kind` names no well, and any other refusal comes first. A refused line settles nothing, and a sample with a binder's name isn't a binder.
- DNA and beads aren't ingredients. They take up no volume, leave no trace, and don't count toward the 20,000 samples and reagents. So beads are never foreign to a shared well, though the reagent that brought them can be.
- Except on the magnet, DNA and beads go with the liquid in proportion. The beads, and all the DNA together, are each rounded to the nearest thousandth, with halves going up. Any samples may get the odd thousandths, but the same script always gives the same answer. Tips that share a trough take their parts one after another.
- Whether DNA is *bound* goes by the well before the step, for every tip in a trough.
- README.md's rules on which blends bind also cover loading onto a well's liquid, and drawing into a tip that has some. Tips that dispense into one trough blend with it one after another.
- On the magnet, a draw or the drawing half of a mix takes no beads and no bound DNA. The magnet never acts on what's in a tip, and it's off for a newly placed plate.
- `BLOWOUT`, `DROP` and `DISCARD` put DNA and beads in the waste, even from a dry well or a plate on the magnet.
- Liquids blend at once, so mixing only changes a well's makeup if the tip already holds something.
- A well spills only above its brim. Tips displace nothing, and nothing evaporates or clings.
- The volume that reaches a height is rounded up to a nanoliter, and a reported height is rounded down to a micrometer.
- The head has to drop or return its tips before it picks up more.
- `TOTALS` counts the liquid in returned tips under `tips`, though `TIPS` lists only those on the head. Discarding a rack puts what its tips hold in the waste.
- A tip in a rack touches nothing, so it leaves no trace on its neighbors, or on the next tip in its place.
- Blank lines and comments get no reply. After a refusal that leaves the connection open, a script's later lines still run.
