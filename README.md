# Pipetting Robot Deck
This program checks a script for a liquid handling robot before you spend samples and reagents on it. It's a TCP server that plays a robot with a row of eight tips, and it tracks what's in every well and every tip. It refuses a step that would spill, draw air, mix up samples or spoil a shared reagent, and tells you which tip and well are at fault.

The main rules are proved for every script. [What's proved](#whats-proved) lists them, and [What's only tested](#whats-only-tested) lists the rest.

## Checking a script
Build the server, and leave it running.

    stet build
    tmp/main --listen 127.0.0.1:7000

Save this script as dilute.txt. It adds water to a column of eight samples, and it has a mistake.

    RESET
    PLACE 1 tips200
    PLACE 2 trough12
    PLACE 3 pcr96
    REAGENT 2:A1 water 5000
    SAMPLE 3:A1-H1 dna 20
    PICKUP 1:A1
    DRAW 2:A1 30
    DISPENSE 3:A1 30
    MIX 3:A1 25
    # The tips have now touched the samples, so they can't go back for more water.
    DRAW 2:A1 30
    WELL 3:C1

In another terminal, send it to the server. Any TCP client will do, such as `nc -N 127.0.0.1 7000 < dilute.txt`, or this one in Python.

    python3 -c '
    import socket
    robot = socket.create_connection(("127.0.0.1", 7000))
    robot.sendall(open("dilute.txt", "rb").read())
    robot.shutdown(socket.SHUT_WR)
    print(robot.makefile().read(), end="")'

Each line gets a reply, in order, unless it's blank or only a comment.

    OK
    OK
    OK
    OK
    OK
    OK
    OK
    OK
    OK
    OK
    ERR shared tip=1 well=2:A1 - a sample would get into a shared reagent
    OK 3
    well 3:C1 plain volume=50 height=9.141 capacity=205.906
    reagent water 30
    sample dna-C1 20

A command's reply is `OK`, and a report's is `OK n` followed by n lines. A refusal is `ERR reason [tip=n] [well=w] - message`, and src/refusal.stet lists the reasons. A refused line changes nothing, and the later lines still run unless [the connection is closed](#connections).

A script has passed if every request got a reply and none of them is `ERR`. To mend this one, add `DROP` and `PICKUP 1:A2` before its last `DRAW`.

All callers share one robot, which is kept in memory and never saved, so begin each script with `RESET`. Their lines interleave, so scripts that are checked at once need a server each. There's no sign-in, so listen only where you trust everyone.

## Commands
Volumes are in microliters and heights in millimeters, with up to three decimals. The slots are 1 to 12. `3:C1` is the well in slot 3, row C and column 1, and `3:A1-H2` is a block of wells. `#` starts a comment.

| Command | What it does |
|-|-|
| `PLACE slot model` | Puts an empty plate or a full tip rack on the deck. |
| `SAMPLE wells name volume [DNA mass]` | Loads a new sample, with 0.001 to 1000000 ng of DNA or with none. In a block each well gets its own, such as `dna-C1`. |
| `REAGENT wells name volume [BINDS or BEADS]` | Loads a reagent, and marks the wells as shared. `BINDS` makes it a binder, such as ethanol, and `BEADS` a binder with 1 µg of beads in each µL. Until a reset, a name is always loaded the same way, or gets `ERR kind`. |
| `SHARE wells` | Marks wells as shared, such as a master mix that the robot made. Unless it's shared already, each needs some liquid, and can't be a pool or have a trace of a sample. |
| `POOL wells` | Allows different samples to be dispensed into these wells. A tip that has only touched a sample can't bring it in. |
| `MAGNET slot ON`, `MAGNET slot OFF` | Switches the magnet under any plate. While it's on, that slot's line in `DECK` ends with `magnet`. |
| `PICKUP well [count]` | Takes eight tips from a rack, or fewer, going down the column. They may be new, returned or some of each. |
| `RETURN well` | Puts all the tips in empty places of any rack of their own model, going down the column. A tip may be returned with liquid, and keeps that and its traces. Another model of rack gets `ERR size`, and a place that has a tip gets `ERR filled`. |
| `DRAW well volumes [AT height]` | Draws with the tips' ends at that height above the bottom, or at 0.5. |
| `DISPENSE well volumes [ABOVE]` | Dispenses into the wells, which the tips touch. With `ABOVE` the tips stay over the rim and gain no trace, and all else is the same. |
| `MIX well volumes [AT height]` | Draws, and dispenses the same volume back. |
| `BLOWOUT` | Empties the tips into the waste, and keeps them. |
| `DROP` | Puts the tips in the waste, with what they hold. |
| `DISCARD slot` | Puts a plate or a rack in the waste, with what it holds. |
| `RESET` | Starts again with a bare deck. |
| `WELL well`, `TIPS`, `WASTE` | Report volumes, ingredients, DNA and beads. A `trace` was touched, or is under a nanoliter. |
| `DECK`, `TOTALS` | Report what's in each slot, and where all the loaded liquid is. What's in returned tips counts under `tips`. |

A *step* is a `DRAW`, a `DISPENSE` or a `MIX`. Its well is the one under the first tip. The others go to the next rows, to every other row of a 384-well plate, or to the same lane of a trough. `volumes` is one number for all the tips, or a list with one for each, such as `10,12.5,0`, in which 0 keeps a tip up.

These are the models that you can place.

| Model | Wells | Shape | Each holds about |
|-|-|-|-|
| `pcr96` | 8 × 12 | round, with a cone below | 205 µL |
| `flat96` | 8 × 12 | round and flat | 358 µL |
| `round96` | 8 × 12 | round, with a bowl below | 360 µL |
| `deep96` | 8 × 12 | square, with a pyramid below | 2.2 mL |
| `flat384` | 16 × 24 | square and flat | 125 µL |
| `trough12` | 1 × 12 | a lane with a V below | 15 mL |
| `trough1` | 1 | a flat tray | 189 mL |
| `tips20`, `tips200`, `tips1000` | 8 × 12 | tips | 20, 200 or 1,000 µL |

## Keeping samples and reagents clean
A well or a tip *holds* a sample or a reagent that was loaded, drawn or poured into it, however diluted, until it has neither liquid nor DNA. It *has* one if it holds it, or has any trace of it. A tip and the well that it enters both get a trace of all that either had, and emptying them doesn't clean them.

**Samples stay apart.** If a tip and a well both have samples, they have to be the same ones, or the step gets `ERR mixup`. To combine samples, mark a well with `POOL` and dispense them into it.

**A used tip carries no sample over.** A trace of a sample that a well doesn't hold is *stray*. A step gets `ERR carryover` if it would leave a stray trace in a well that holds a sample, or bring a new one into a pool. A stray trace may go into a plain well that holds no sample, so load a negative control with `SAMPLE` to guard it.

**Shared reagents stay pure.** A tip that has a sample gets `ERR shared` at a shared well, even from above. It gets `ERR foreign` if it has a reagent that the well doesn't have, or if it holds one that the well's liquid doesn't hold. So make a master mix in a plain well, with new tips for each stock, and then `SHARE` it. A tip may still dilute a shared mix with one of the mix's own reagents, or refill a dry well with one that it has.

## A bead cleanup
This script cleans up a column of eight samples. Send it as it is, and each command gets `OK`.

    RESET
    PLACE 1 tips200
    PLACE 2 trough12
    PLACE 3 pcr96
    PLACE 4 pcr96
    REAGENT 2:A1 ampure 5000 BEADS
    REAGENT 2:A2 ethanol 5000 BINDS
    REAGENT 2:A3 water 5000
    SAMPLE 3:A1-H1 lib 50 DNA 500
    # Bind the DNA to the beads, and take off the supernatant.
    PICKUP 1:A1
    DRAW 2:A1 50
    DISPENSE 3:A1 50
    MIX 3:A1 80
    MAGNET 3 ON
    DRAW 3:A1 90
    DROP
    # Wash. After a dispense from above, the same tips could go back for more ethanol.
    PICKUP 1:A2
    DRAW 2:A2 190
    DISPENSE 3:A1 190 ABOVE
    DRAW 3:A1 196
    DROP
    # Elute in water, and move the eluate to a new plate without the beads.
    MAGNET 3 OFF
    PICKUP 1:A3
    DRAW 2:A3 36
    DISPENSE 3:A1 36
    MIX 3:A1 30
    MAGNET 3 ON
    DRAW 3:A1 30
    DISPENSE 4:A1 30
    DROP

`WELL 4:C1` then shows that 375 of that sample's 500 ng have arrived, with no beads but some ethanol.

    OK 6
    well 4:C1 plain volume=30 height=7.71 capacity=205.906
    dna lib-C1 375
    reagent ampure 0.075
    reagent ethanol 2.85
    reagent water 27
    sample lib-C1 0.075

These are the rules for DNA and beads.
- Reports give DNA in nanograms and beads in micrograms, as `dna lib-C1 375` and `beads 50`. Both are counted in whole thousandths, take up no volume and leave no trace. `TOTALS` counts only liquid.
- They go with the liquid in proportion, except on the magnet. There a `DRAW`, or the drawing half of a `MIX`, takes no beads and no bound DNA. The magnet never acts on what's in a tip.
- All of a well's DNA is *bound* if, before the step, the well has beads and its liquid *binds*. So ethanol keeps DNA on the beads, and water sets it free.
  - A binder that you load binds, and a sample or a plain reagent doesn't.
  - When liquid is split, both parts are as the whole was, whatever their reports show. Going into a dry well or tip doesn't change it.
  - Two liquids that bind make a blend that binds, and two that don't make one that doesn't.
  - If only one binds, the blend binds when binders are at least a third of it, in whole nanoliters. Rounding in an earlier split can still decide this, so leave a margin when you dilute a blend.
- A well that's drawn dry but keeps some DNA still holds its samples, so its eluate can be pooled.

## What isn't modeled
A script that passes here can still fail at the bench, since the robot leaves these out.
- **Waiting.** DNA binds and elutes at once, and beads reach the magnet at once. Nothing dries or evaporates.
- **The need to mix.** Liquids and beads blend at once, so the cleanup above gives the same result without its `MIX` lines.
- **Fragment sizes.** All DNA binds alike, so the ratio of beads to sample selects no size.
- **Imperfect binding.** A well's DNA is all bound or all free. Beads never fill up, and none escape the magnet.
- **Dripping, clinging and displacement.** No tip drips, even in a rack. No liquid clings to a tip or a well, and a tip displaces none.

## Limits
A run can have 20,000 different samples and reagents. Time and memory grow with the size of a pool. Pooling 3,840 samples takes about a second. Pooling all 20,000 takes 20 to 30 seconds, or about 50 if they have DNA.

A plate with that largest pool in all 384 wells takes 400 MB, or up to 800 MB if every sample has DNA. A rack with it in 96 returned tips takes a quarter of that. `STET_MEMORY=2G` limits the server's memory, and near the limit it replies `ERR memory`.

Each ingredient is counted in whole nanoliters, and DNA in whole thousandths of a nanogram. Repeated small draws from a large pool round the same way, so one sample's volume and DNA can both drift, though none is lost. After 1,000 draws of 1 µL from a pool with 5 µL and 5 ng each of 3,840 samples, reports show 4 to 5 µL and 4 to 5 ng, where 4.74 is right for both.

## Connections
End each line with LF or CRLF. The server closes a connection that's idle for ten minutes, and it closes one after any of these replies.

| Reply | Cause |
|-|-|
| `ERR unknown` | The line isn't a command. |
| `ERR long` | The line has over 1,024 bytes. This comes before any other reason. |
| `ERR newline` | The line has a carriage return inside it, even in a comment, so it wasn't run. White space at its ends doesn't count. |
| `ERR unfinished` | A request, or a line with a carriage return inside it, got no newline within 30 seconds or before the input ended. Exactly 1,025 bytes with no newline gets this, and not `ERR long`. |
| `ERR busy` | The server is full. |
| `ERR stopping` | The server is shutting down. |

A first line that looks like an HTTP request, such as the comment `# see HTTP/1.1`, may close the connection with no reply, even if it has a carriage return inside it. That keeps web pages out.

After SIGTERM, scripts may run for about three more seconds. Each connection that the shutdown closes, idle or not, gets `ERR stopping` after its last whole reply, or is reset if that can't be sent.

## What's proved
These hold for every deck and every command, once its line has been parsed. The files in src/rules/ define the terms of the claims. A rule on which wells a tip may enter also covers dispensing from above. Where liquid, DNA or beads are added up, the tips include those in racks.

**Liquid**
- The wells, the tips and the waste always add up to what was loaded, to the nanoliter, in all and for each ingredient. Only `SAMPLE`, `REAGENT` and `RESET` change that total, and loading adds to it just what it adds to the wells. That these are the amounts you typed is only tested.
- When liquid is split, each ingredient's part is less than a nanoliter from its exact share. For DNA and beads that the magnet doesn't keep, it's less than a thousandth of a ng or µg. That DNA, for all samples together, is its exact share to the nearest thousandth, with halves going up. This is proved of the arithmetic, and it's only tested that a step moves those parts. The rounding can add up over many draws.
- No well or tip holds more than its capacity.

**DNA, beads and the magnet**
- The wells, the tips and the waste always add up to what was loaded, to the thousandth, for the beads and for each sample's DNA.
- A well or a tip that has a sample's DNA holds that sample, so the rules on samples below cover its DNA.
- No step leaves a well on the magnet with fewer beads than it had, or with less of any DNA that was bound just before that step.
- DNA that's bound is still bound after a draw on the magnet, and after any command that isn't a step or a load, so no number of such draws takes any of it.
- Loading, splitting and blending follow the rules above on which liquids bind. This is proved of the arithmetic, and it's only tested that a command blends the right liquids.
- `MAGNET` is accepted exactly when its slot has a plate. It switches that magnet as asked, and moves nothing. A magnet is off for a new plate, and no other command switches it while the plate is there.

**Dispensing from above**
- A tip that dispenses from above gains no trace.
- A dispense is accepted with `ABOVE` exactly when it is without, and leaves every well just the same.

**Tips and racks**
- `RETURN` is accepted exactly when the head has tips, the slot has a rack of their model, and each tip's place is on the rack and empty. `PICKUP` is accepted exactly when the head is empty, and each place is on a rack and has a tip.
- `RETURN` neither makes nor loses a tip, and never puts one where there is another. It puts back all the tips, or none.
- `RETURN` and `PICKUP` move each tip between the head and its own place just as it is, with its liquid, DNA, beads and traces. No other place changes.
- A new rack is full of clean tips. Until it's discarded or the deck is reset, only `PICKUP` and `RETURN` change it.

**Steps**
- A refused command leaves the deck exactly as it was, so if one tip can't perform a step, none does.
- In an accepted step, every tip with a volume has a well under it. A draw or a dispense moves just that volume between the two, and a mix leaves both volumes as they were. The other tips, the other wells and the waste don't change.
- No tip draws air. After a draw or a mix, the liquid in each of its wells stands at least as high as the caller asked, even with all eight tips in one trough. A mix is only accepted if that also holds while all the tips have drawn.
- A step is refused only if it names no plate, doesn't match the tips on the head, goes off the plate, overfills a tip, asks a tip for more than it holds, spills, draws air, or breaks a rule on samples or shared reagents below.

**Shared reagents**
- An accepted `REAGENT` or `SHARE` makes all the wells that it names shared. Nothing else makes a well shared.
- `SHARE` is accepted exactly when each of its wells is on a plate, and either is shared already or has liquid, has no trace of a sample and isn't a pool. It moves and loads nothing.
- A tip that has touched a sample never enters a shared reagent, and a shared reagent never has a trace of a sample.
- No tip enters a shared well with a reagent that the well has no trace of. No step gives a shared well an ingredient that it didn't have, even as a trace.
- If a shared well has liquid, no tip enters it holding a reagent that it doesn't hold, and no step makes it hold a new one. A dry one can be refilled with any reagent that it has a trace of.

**Samples and traces**
- A tip and the well that it enters both end with a trace of all that either had. After a dispense from above, that goes only for the well.
- No command takes a trace off a tip, on the head or in a rack, or swaps the tip for another. Tips leave the head only by `RETURN`, `DROP` or `RESET`. A well keeps its traces, and a shared reagent or a pool stays one, until its plate is discarded or the deck is reset.
- If a tip and the well that it enters both have samples, they have just the same ones. So do two tips with samples in one trough. The exception is a dispense into a pool.
- A well that has a sample gains another only if it's a pool, and then only by a dispense. Only `POOL` makes a pool, and only of the wells that it names.
- Two samples can first meet only in a pool that is being dispensed into, and on the tips in it. This covers tips in racks, but not the waste.
- No sample is carried over. A well that holds a sample has no trace of one that it doesn't hold, and a step gives a pool a new sample only from a tip that holds it. Both are checked on every step's result, and it's proved that the check refuses nothing else. The check relies on knowing which samples a tip holds and which it has only touched, and that is only tested.
- No two samples are loaded under one name between resets.

## Where the proofs stop
- They take the labware's sizes, and the formula for the volume below a height, as given. That a greater height never takes less liquid is proved.
- They don't rule out an internal error. Indexes and sums that aren't proved safe are checked at run time, and a failed check closes that caller's connection and leaves the deck as it was.
- They start at a parsed command, and end at the deck. The server can also refuse a safe step with `ERR memory`.

## What's only tested
Tests cover these jobs, as well as the parts named above, but no proof does.
- Reading requests, including their line endings, and writing reports.
- What a shutdown sends to each caller.
- That `PLACE`, `SAMPLE`, `REAGENT`, `BLOWOUT`, `DROP`, `DISCARD` and `RESET` do all that you asked, such as giving each well of a block its own sample.
- That a mix really blends the tip's liquid with the well's.
- That a valid `PLACE`, `SAMPLE`, `REAGENT` or `POOL` is accepted, and which reason, tip and well a refusal gives. That includes `ERR foreign` giving way to every other refusal, and `ABOVE` not changing the reason.
- That a reagent's name is always loaded the same way.
- The formulas that turn a well's shape into its capacity and heights, which are compared with a sum of thin slices at every micrometer.
- Callers that act at the same time, and the built server with a pool of 3,072 samples and too little memory.

Random scripts are compared with a plain model, which shares no code with the robot. They have every command that changes the deck, every model of labware and seven heights, and they often aim at a limit or a nanoliter past it. Each refusal has to have the model's reason, tip and well. After each accepted command, they compare the amount of every ingredient in the tips on the head, the waste and the wells that changed, whether each of those liquids binds, and each rack's count of tips. Where rounding could decide whether a blend binds, the model takes the robot's answer.
