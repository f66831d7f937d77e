# Reviews

## 2027-01-08, at c0fec21

### Bug: at just a third of binder, a nanoliter of rounding sends all the DNA to the waste
This is a cleanup with half a volume of beads, whose supernatant is taken off in two draws.

    RESET
    PLACE 1 tips200
    PLACE 2 trough12
    PLACE 3 pcr96
    REAGENT 2:A1 ampure 5000 BEADS
    SAMPLE 3:A1 ann 50 DNA 500
    PICKUP 1:A1 1
    DRAW 2:A1 25
    DISPENSE 3:A1 25
    MAGNET 3 ON
    DRAW 3:A1 50
    DRAW 3:A1 25 AT 0
    DROP
    WELL 3:A1
    WASTE

- **The right answer** is `dna ann 500` in the well, and no DNA in the waste. A third of binder binds the DNA, and taking away part of a blended liquid doesn't change its makeup. The program gives that answer if the same 75 µL is drawn at once, or as 40 and 35.
- **What it did:** every command got `OK`, the well had no DNA, and the waste had `dna ann 500`. Between the draws, the well listed `reagent ampure 8.333` in a volume of 25. A first draw of 20, 35 or 65 loses the DNA too, and one of 10, 30, 60 or 70 keeps it.
- One transfer is enough. Combine 100 µL of ann with 50 of ampure, move 100 to a new plate, switch its magnet on and draw 95. The tip has `dna ann 316.666`, where it should have none.
- The program does follow the letter of NOTES.md, where binding "goes by its report before the step". I count it as a bug since the whole yield turns on rounding, at an ordinary ratio and with no warning. The owner may have to reword that rule.

### For the owner to decide
Each of these follows README.md or NOTES.md, but could hurt a user.
1. **A small draw from a large pool gets no DNA, or nearly twice its share.** Pool 5 µL and 5 ng of each of 3,840 samples in a `trough1`. A draw of 1 µL should have 1 ng in all, and has none. After 1,000 such draws, the pool still has all 19,200 ng, where 18,200 is right. With 10 ng of each, one draw has 3.84 ng, where 2 is right. Each sample's part is the nearest thousandth, as NOTES.md says, but README.md warns of drift only for ingredients. Is that close enough?
2. **A tip can be returned with liquid in it,** which is the open question in NOTES.md. One with 40 µL of a sample was accepted, and `DECK` then showed `tips=96`, as for a new rack. Only `TOTALS` showed the liquid. The tip was still refused at a stock.
3. **A script can be skipped with no reply at all.** README.md names one way, a first line such as `# see HTTP/1.1`. Another is a short script that starts with a comment and ends its lines with a bare carriage return, so that it's all one comment. A caller who only looks for `ERR` would think that either had passed.

### Tried, with nothing else found
- 510,000 random commands against a new model, written for this review. It compared what was accepted, and the ingredients, traces, DNA and beads, with pools, troughs, the magnet, `ABOVE` and returned tips.
- Huge, signed and oddly written numbers, addresses past each edge, long names, CRLF, a byte order mark, bytes that aren't UTF-8, and lines of 1,024 and 1,025 bytes.
- A line left unfinished for 30 seconds, 300,000 requests from a caller who is slow to read, and a bad line in the middle of a long script.
- Sixteen callers at once, who shared the head, a rack and a pool. The totals always added up. A new server starts with a bare deck, as README.md says.
- Pooling 19,968 samples took 19 s, or 27 s with DNA. With a `SAMPLE` line for each and a single tip, it took 60 s. The drift in README.md's example is as it says.
- Memory limits from 32 MB to 2 GB. After `ERR memory`, reports, `DISCARD` and `RESET` still worked.

## 2027-01-08, at f8a9ad0
No new bug. The one above is still there: its script still puts `dna ann 500` in the waste.

### For the owner to decide
Each of these follows README.md or NOTES.md, but could hurt a user. Each script starts with `tips200` in slot 1, `trough12` in slot 2 and `pcr96` in slot 3, and every line gets `OK`.
1. **A used tip can contaminate a negative control.** After `REAGENT 2:A1 mix 5000`, `SAMPLE 3:A1-H1 s 5 DNA 50`, `PICKUP 1:A1`, `DRAW 2:A1 40`, `DISPENSE 3:A1 20` and `DISPENSE 3:A2 20`, the blank 3:A2 lists `sample s-A1 trace`. NOTES.md lets stray traces into a plain well that holds no sample, so only a report shows it. Should a caller be able to mark a well as a blank?
2. **A tip can pour any amount into a shared well, if the well lists that reagent.**
   - With 10 µL each of water and enzyme shared in 3:A1, a new tip dispensed 180 µL of water into it. The master mix was then a tenth as strong.
   - An old trace is enough. After `REAGENT 3:A1 ethanol 100 BINDS`, `PICKUP 1:A1 1`, `DRAW 3:A1 100 AT 0`, `REAGENT 3:A1 water 100` and `DISPENSE 3:A1 100`, the shared water is half ethanol.
3. **Two callers can't check scripts at the same time, and neither is told.** Their lines interleave on the one robot. When two sent the same good script of 206 lines, both got refusals, in all 50 tries. A bad step can pass, too: a used tip's draw from a stock got `ERR shared`, and the same line got `OK` once another caller had reset the deck and picked up a tip.
4. **A script that's cut off by a shutdown gets only `OK`s.** After SIGTERM, a script of 10,558 lines got 5,394 of them and a normal close. That's the server library's way of stopping, but a caller has to count the replies, and README.md doesn't say so.
5. **Some steps that would fail at the bench pass.** README.md warns of the first two, but only NOTES.md says that tips displace nothing and nothing clings.
   - A nanoliter of beads keeps 1,000,000 ng of DNA on the magnet.
   - README.md's cleanup has the same yield without its `MIX` lines.
   - A tip can mix a well that's full to the brim, or draw 49.99 of 50 µL from a `pcr96` well at the usual height.

### Tried, with nothing else found
- 113,000 random commands without `RETURN` got the same replies as from e407e5a, the commit before that ticket. They also got the same replies with the tips returned and picked up again before every command.
- 60,000 random `PICKUP`, `RETURN` and `DROP` commands gave the reason, tip and well that a separate model of the racks did.
- At 2,100 random heights in all seven models of labware, `ERR air` and the reported height agreed with separate formulas, to 2 nL.
- A cleanup of 19,968 samples with parked tips took 16 s and 20 MB. The largest pool, with DNA and long names, took 4 s to spread over 384 wells, and under a second to discard. The quota stops at exactly 20,000.
- The idle limit closes a connection at ten minutes, and a comment keeps it open. A line that straddles the limit still runs. A full server replies `ERR busy`, and serves again once callers leave.
- A caller who closes its sending side after a long script gets every reply, and another caller waited at most 5 ms meanwhile. With 200 MB of memory and 24 callers asking for a huge `TIPS`, each got its whole report or `ERR busy`.
