# Notes

## Open questions
- **Is there one robot, or one for each caller?** SPEC.md says that the server "plays one", so all callers share one deck. Two scripts that are checked at the same time need two servers.
- **Should the deck outlive the server?** SPEC.md doesn't ask for it, and a script starts from a bare deck, so nothing is saved.
- **Is pooling a mix-up?** Sequencing centers combine samples on purpose, so a caller may declare a well to be a pool. Anywhere else, it's refused.
- **Which reagents are shared?** Every well that a caller loads with a reagent is. A portion that the robot has dispensed elsewhere isn't, or no sample could ever be added to it.

## Rules that must always hold
1. No liquid appears or vanishes. For every ingredient, the wells, the tips and the waste add up to what was loaded, to the nanoliter.
2. A tip that has touched a sample never enters a shared reagent.
3. If any of the eight tips can't perform a step, none of them does, and the deck stays as it was.
4. Nothing spills. No well or tip ever holds more than fits in it.
5. No tip draws air. The liquid still reaches the end of the tip when a draw is over.
6. My samples never meet, even as a trace, unless I dispense them into a pool.
