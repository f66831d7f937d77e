# Pipetting Robot Deck
A TCP server that plays a liquid handling robot with a row of eight tips, so that scripts can be checked without wasting material. It tracks the contents of every well and tip, and refuses a step that would spill, draw air or mix up samples.

    stet build
    tmp/main --listen 127.0.0.1:7000

Send it lines of text, as with `nc 127.0.0.1 7000`. Here `>` marks what you type.

    > PLACE 1 tips200
    OK
    > PLACE 2 trough12
    OK
    > PLACE 3 pcr96
    OK
    > REAGENT 2:A1 water 5000
    OK
    > SAMPLE 3:A1-H1 dna 20
    OK
    > PICKUP 1:A1
    OK
    > DRAW 2:A1 30
    OK
    > DISPENSE 3:A1 30
    OK
    > MIX 3:A1 25
    OK
    > DRAW 2:A1 30
    ERR shared tip=1 well=2:A1 - a sample would get into a shared reagent
    > DRAW 3:A1 45 AT 5
    ERR air tip=1 well=3:A1 - the liquid would fall below the tip, which would draw air
    > WELL 3:C1
    OK 3
    well 3:C1 plain volume=50 height=9.141 capacity=205.906
    reagent water 30
    sample dna-C1 20

All callers share one robot, which is kept in memory. There's no sign-in, so listen only where you trust everyone.

## Commands
Volumes are in microliters and heights in millimeters, with up to three decimals. The slots are 1 to 12. `3:C1` is the well in slot 3, row C and column 1, and `3:A1-H2` is a block of wells. `#` starts a comment.

| Command | What it does |
|-|-|
| `PLACE slot model` | Puts an empty plate or a full tip rack on the deck. |
| `SAMPLE wells name volume` | Loads a new sample. In a block each well gets its own, such as `dna-C1`. |
| `REAGENT wells name volume` | Loads a reagent, and marks the wells as shared. |
| `POOL wells` | Allows different samples to be dispensed into these wells. |
| `PICKUP well [count]` | Takes eight tips from a rack, or fewer, going down the column. |
| `DRAW well volumes [AT height]` | Draws with the tips' ends at that height above the bottom, or at 0.5. |
| `DISPENSE well volumes` | Dispenses into the wells, which the tips touch. |
| `MIX well volumes [AT height]` | Draws, and dispenses the same volume back. |
| `BLOWOUT` | Empties the tips into the waste, and keeps them. |
| `DROP` | Puts the tips in the waste, with what they hold. |
| `DISCARD slot` | Puts a plate or a rack in the waste, with what it holds. |
| `RESET` | Starts again with a bare deck. |
| `WELL well`, `TIPS`, `WASTE` | Report volumes and ingredients. A `trace` was touched, or is under a nanoliter. |
| `DECK`, `TOTALS` | Report what's in each slot, and where all the loaded liquid is. |

In `DRAW`, `DISPENSE` and `MIX`, the well is the one under the first tip. The others go to the next rows, to every other row of a 384-well plate, or to the same lane of a trough. `volumes` is one number for all the tips, or a list with one for each, such as `10,12.5,0`, in which 0 keeps a tip up.

A command's reply is `OK`, and a report's is `OK n` followed by n lines. A refusal is `ERR reason [tip=n] [well=w] - message`, and src/refusal.stet lists the reasons. The connection is closed after `ERR unknown`, `ERR long` (a line of over 1,024 bytes), `ERR busy` (the server is full) or ten idle minutes.

| Model | Wells | Shape | Each holds about |
|-|-|-|-|
| `pcr96` | 8 × 12 | round, with a cone below | 205 µL |
| `flat96` | 8 × 12 | round and flat | 358 µL |
| `round96` | 8 × 12 | round, with a bowl below | 360 µL |
| `deep96` | 8 × 12 | square, with a pyramid below | 2.2 mL |
| `flat384` | 16 × 24 | square and flat | 125 µL |
| `trough12` | 1 × 12 | a lane with a V below | 15 mL |
| `trough1` | 1 | a flat tray | 189 mL |
| `tips20`, `tips200`, `tips1000` | 8 × 12 | tips | 20, 200 or 1,000 µL |

A run can have 20,000 different samples and reagents. Time and memory grow with the size of a pool: pooling 3,840 samples takes about 5 seconds, and all 20,000 under 3 minutes. A plate with that largest pool in all 384 wells takes 400 MB. `STET_MEMORY=2G` limits the server's memory, and near the limit it replies `ERR memory`.

## What's proved
- The wells, the tips and the waste always add up to what was loaded, to the nanoliter, in all and for each ingredient.
- When liquid is split, each ingredient's part is less than a nanoliter from its exact share.
- A tip that has touched a sample never enters a shared reagent, and a shared reagent never has a trace of a sample. A tip picks up a trace of all that's in a well that it enters, and never loses one.
- A well that has a sample never gains another, unless it's a pool.
- A refused command leaves the deck exactly as it was, so if one tip can't perform a step, none does.
- No well or tip holds more than its capacity.
- A well gives liquid exactly when what's left still reaches the tip's height.

## What's only tested
- Reading requests and writing reports, and which well each tip is over.
- The formulas that turn a well's shape into its capacity and heights, which are compared with a sum of thin slices at every micrometer.
- That a safe step is accepted and moves the volumes asked for, and the rest of the rule on mix-ups. Random scripts are compared with a plain model.
- Callers that act at the same time, and the built server with a pool of 3,072 samples and too little memory.
