# Notes

## Open questions
- **Is there one robot, or one for each caller?** SPEC.md says that the server "plays one", so all callers share one deck. Two scripts that are checked at the same time need two servers.
- **Should the deck outlive the server?** SPEC.md doesn't ask for it, and a script starts from a bare deck, so nothing is saved.
- **Is pooling a mix-up?** Sequencing centers combine samples on purpose, so a caller may declare a well to be a pool. Anywhere else, it's refused.
- **Which reagents are shared?** Every well that a caller loads with a reagent is. A portion that the robot has dispensed elsewhere isn't, or no sample could ever be added to it. So a used tip may go back into a master mix that the robot made, and the refusal only comes when that mix reaches another sample or a pool. Loading a nanoliter of reagent into the mix protects it. A command that marks a well as shared would be plainer.
- **May one reagent get into another's shared well?** SPEC.md only keeps samples out, so enzyme can be dispensed into the water trough. The alternative is to refuse any ingredient that the well doesn't have.
- **Is it a mix-up if a tip takes a pool's traces elsewhere?** It's taken to be, so splitting one tip's sample between two different pools, or topping both up with one tip, is refused. A lab that dispenses from above without touching would need a command for that.
- **Are whole nanoliters fine enough for each ingredient?** Every draw rounds each share, and repeated draws round the same way. After 1,000 draws of 1 µL from an even pool of 3,840 samples, each should have 4.74 µL left, and reports show 4 to 5. The totals stay exact. The alternative is to count in smaller units.

## Rules that must always hold
1. No liquid appears or vanishes. For every ingredient, the wells, the tips and the waste add up to what was loaded, to the nanoliter.
2. A tip that has touched a sample never enters a shared reagent.
3. If any of the eight tips can't perform a step, none of them does, and the deck stays as it was.
4. Nothing spills. No well or tip ever holds more than fits in it.
5. No tip draws air. The liquid still reaches the end of the tip when a draw is over.
6. My samples never meet, even as a trace, unless I dispense them into a pool.
7. A used tip never carries a sample over. A pool gains only the samples that I pour into it, and a well that holds a sample has no trace of one that I didn't pour there.

## Other rules
- A tip touches every well that it draws from, dispenses into or mixes, however low the liquid is. Both then have a trace of all that either had.
- If a tip and a well both have samples, they have to be the same ones, unless the tip is dispensing into a pool. That goes for tips that share a trough, too.
- A pool's first sample can be loaded, dispensed or mixed in. Later ones have to be dispensed.
- A well or a tip *holds* a sample that was loaded or poured into it, however diluted, until it's completely empty. Any other trace of a sample is *stray*, and a step that would break rule 7 with one gets `ERR carryover`. A report shows both as `trace`.
- So a well that was emptied of one sample, even a pool, can't start a pool of others. Stray traces may go into a plain well that holds no sample.
- Samples do meet in the waste, which nothing is ever drawn from.
- A step whose volumes are all 0 keeps every tip up, and is accepted without changing anything.
- A tip that has dispensed into a pool has touched the whole pool, so the rest of its sample can only go where those samples are poured too.
- A portion of a pool can be drawn and moved to another well, which doesn't become a pool.
- A tip that has touched only reagents may enter any reagent. The trace shows in the well's report.
- Emptying a well doesn't clean it, and a shared reagent or a pool stays one until its plate is discarded.
- A reagent can't be loaded into a pool or a well that has a sample, and a sample can't be loaded where there is another.
- Each sample needs a name of its own, which stays taken until a reset.
- Liquids blend at once, so mixing only changes a well's makeup if the tip already holds something.
- A well spills only above its brim. Tips displace nothing, and nothing evaporates or clings.
- The volume that reaches a height is rounded up to a nanoliter, and a reported height is rounded down to a micrometer.
- A tip is used once, and the head has to drop its tips before it picks up more.
- Blank lines and comments get no reply. After a refusal that leaves the connection open, a script's later lines still run.
