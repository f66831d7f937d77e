// A bead cleanup and its parts, from the caller's side.
import ./deck { Deck }
import ./driver { deck_after, ingredients, perform, send }

// Has tips in slot 1, three reagents in 2:A1-A3, ann in 3:A1, and an empty plate in slot 4.
fn bench(then: [Str]) -> Deck {
  var deck = deck_after([
    "PLACE 1 tips200",
    "PLACE 2 trough12",
    "PLACE 3 pcr96",
    "PLACE 4 pcr96",
    "REAGENT 2:A1 ampure 5000 BEADS",
    "REAGENT 2:A2 ethanol 5000 BINDS",
    "REAGENT 2:A3 water 5000",
    "SAMPLE 3:A1 ann 50 DNA 500",
  ])
  perform(edit deck, then)
  deck
}

// Also has 50 µL of ampure in with ann. The tip that added it is still on the head.
fn bench_after_binding(then: [Str]) -> Deck {
  var deck = bench(["PICKUP 1:A1 1", "DRAW 2:A1 50", "DISPENSE 3:A1 50"])
  perform(edit deck, then)
  deck
}

// The lines of a report that come after its first heading.
fn listed(edit deck: Deck, request: Str) -> Text {
  send(edit deck, request).lines()[2..].join(", ")
}

// ## Dispensing from above

test "one tip serves two samples from above, and is refused as if it went in" {
  var deck = bench(["SAMPLE 3:A2 bob 50", "PICKUP 1:A1 1", "DRAW 2:A2 200"])
  perform(edit deck, ["DISPENSE 3:A1 100 ABOVE", "DISPENSE 3:A2 100 ABOVE"])
  expect listed(edit deck, "TIPS") == "reagent ethanol trace"
  perform(edit deck, ["DRAW 2:A2 100"])
  expect send(edit deck, "DISPENSE 3:A1 56 ABOVE") == "ERR spill tip=1 well=3:A1"
  expect send(edit deck, "DISPENSE 2:A3 10 ABOVE") == "ERR foreign tip=1 well=2:A3"
  perform(edit deck, ["DRAW 3:A1 10"])
  expect send(edit deck, "DISPENSE 2:A2 10 ABOVE") == "ERR shared tip=1 well=2:A2"
  expect send(edit deck, "DISPENSE 3:A2 10 ABOVE") == "ERR mixup tip=1 well=3:A2"
}

test "two tips over one pool gain nothing from each other" {
  var deck = bench(["SAMPLE 3:B1 bob 50 DNA 100", "POOL 2:A4", "PICKUP 1:A1 2", "DRAW 3:A1 20"])
  perform(edit deck, ["DISPENSE 2:A4 10 ABOVE", "DISPENSE 4:A1 10"])
  expect ingredients(edit deck, "2:A4") == "dna ann 100, dna bob 20, sample ann 10, sample bob 10"
  expect ingredients(edit deck, "4:B1") == "dna bob 20, sample bob 10"
}

test "a tip's traces still get into a well from above, so they can't be carried over that way" {
  var deck = bench(["POOL 4:A2", "PICKUP 1:A1 1", "DRAW 2:A3 30", "DISPENSE 3:A1 10"])
  expect send(edit deck, "DISPENSE 4:A2 10 ABOVE") == "ERR carryover well=4:A2"
  perform(edit deck, ["DISPENSE 4:A1 10 ABOVE"])
  expect ingredients(edit deck, "4:A1") == "reagent water 10, sample ann trace"
}

// ## DNA and beads

test "each sample of a block gets the whole mass of DNA, which isn't counted as liquid" {
  var deck = bench(["SAMPLE 4:A1-B1 lib 10 DNA 1000000", "SAMPLE 4:C1 cy 10 DNA 0.001"])
  expect ingredients(edit deck, "4:B1") == "dna lib-B1 1000000, sample lib-B1 10"
  expect ingredients(edit deck, "4:C1") == "dna cy 0.001, sample cy 10"
  expect send(edit deck, "TOTALS") == "OK 4\nloaded 15080\nwells 15080\ntips 0\nwaste 0"
}

test "DNA goes with the liquid to the nearest thousandth, and leaves no trace" {
  var deck = bench(["SAMPLE 4:A1 cy 10 DNA 0.001", "PICKUP 1:A1 1", "DRAW 4:A1 4"])
  expect listed(edit deck, "TIPS") == "sample cy 4"
  perform(edit deck, ["DRAW 4:A1 4"])
  expect ingredients(edit deck, "4:A1") == "sample cy 2"
  expect listed(edit deck, "TIPS") == "dna cy 0.001, sample cy 8"
  perform(edit deck, ["BLOWOUT"])
  expect listed(edit deck, "TIPS") == "sample cy trace"
  expect listed(edit deck, "WASTE") == "dna cy 0.001, sample cy 8"
}

test "beads come with their reagent, and go with the liquid into the waste" {
  var deck =
    bench_after_binding(["DRAW 3:A1 90", each("BLOWOUT", "DROP"), "REAGENT 2:A1 ampure 1.5 BEADS"])
  expect listed(edit deck, "WASTE") == "beads 45, dna ann 450, reagent ampure 45, sample ann 45"
  expect ingredients(edit deck, "2:A1") == "beads 4951.5, reagent ampure 4951.5"
  expect ingredients(edit deck, "2:A2") == "reagent ethanol 5000"
}

test "a reagent is always loaded the same way until a reset, even once it's all in the waste" {
  var deck = bench(["DISCARD 2", "PLACE 2 trough12"])
  for line in ["ethanol 10", "ethanol 10 BEADS", "water 10 BINDS", "ampure 10 BINDS", "ampure 10"] {
    expect (line, send(edit deck, "REAGENT 2:A5 {line}")) == (line, "ERR kind")
  }

  perform(edit deck, [
    "REAGENT 2:A5 ethanol 10 BINDS",
    "SAMPLE 4:A1 ethanol 10",
    "REAGENT 2:A6 ann 1 BINDS",
  ])
  perform(edit deck, ["RESET", "PLACE 2 trough12", "REAGENT 2:A5 ethanol 10"])
}

test "any other refusal outranks a reagent's kind, and a refused line doesn't settle it" {
  var deck = bench(["REAGENT 4:B1 water 200"])
  expect send(edit deck, "REAGENT 3:A1 ethanol 10") == "ERR shared well=3:A1"
  expect send(edit deck, "REAGENT 4:A1-B1 ethanol 10") == "ERR spill well=4:B1"
  expect send(edit deck, "REAGENT 4:H1-I1 ethanol 10") == "ERR reach well=4:I1"
  expect send(edit deck, "REAGENT 5:A1 ethanol 10") == "ERR no_plate"
  expect send(edit deck, "REAGENT 4:A1-B1 salt 10 BINDS") == "ERR spill well=4:B1"
  perform(edit deck, ["REAGENT 4:A1 salt 10"])
}

// ## The magnet

test "the magnet shows in DECK, and a plate's beads are discarded with it, even when dry" {
  var deck =
    bench_after_binding(["DRAW 3:A1 90", "BLOWOUT", "MAGNET 3 ON", "MAGNET 3 ON", "MAGNET 4 OFF"])
  expect send(edit deck, "DECK").lines()[2..].join(", ")
    == "slot 2 trough12, slot 3 pcr96 magnet, slot 4 pcr96"
  perform(edit deck, ["DRAW 3:A1 10 AT 0", "DISCARD 3"])
  expect send(edit deck, "WASTE").lines()[2] == "beads 50"
  perform(edit deck, ["PLACE 3 pcr96"])
  expect send(edit deck, "DECK").lines()[3] == "slot 3 pcr96"
}

test "the magnet keeps beads in a trough, but doesn't act on a tip or on another plate" {
  var deck = bench([
    "PICKUP 1:A1", "MAGNET 3 ON", "DRAW 2:A1 10", "DISPENSE 3:A2 5", "MAGNET 2 ON", "DRAW 2:A1 100",
  ])
  expect ingredients(edit deck, "3:H2") == "beads 5, reagent ampure 5"
  expect ingredients(edit deck, "2:A1") == "beads 4920, reagent ampure 4120"
}

test "a magnet needs a plate" {
  var deck = bench([])
  expect send(edit deck, "MAGNET 1 ON") == "ERR no_plate"
  expect send(edit deck, "MAGNET 5 OFF") == "ERR no_plate"
  expect send(edit deck, "MAGNET 13 ON") == "ERR slot"
}

// ## Bad lines

test "a mass is 0.001 to 1000000, with up to three decimals" {
  var deck = bench([])
  mass = each("0", "1000000.001", "-1", "0.0001", "1.0005", "much", "99999999999999999999")
  expect send(edit deck, "SAMPLE 4:C1 cy 10 DNA {mass}") == "ERR mass"
}

test "a word that doesn't belong after the arguments is refused" {
  var deck = bench(["PICKUP 1:A1 1", "DRAW 2:A3 20"])
  for line in [
    "DRAW 2:A3 10 ABOVE",
    "MIX 2:A3 10 ABOVE",
    "DISPENSE 4:A1 10 above",
    "DISPENSE 4:A1 10 ABOVE 1",
    "DISPENSE 4:A1 10 ABOVE ABOVE",
    "SAMPLE 4:C1 cy 10 DNA",
    "SAMPLE 4:C1 cy 10 DNA 5 5",
    "SAMPLE 4:C1 cy 10 RNA 5",
    "SAMPLE 4:C1 cy 10 BEADS",
    "SAMPLE 4:C1 cy 10 BINDS",
    "REAGENT 2:A5 salt 10 DNA 5",
    "REAGENT 2:A5 salt 10 BINDS BEADS",
    "MAGNET 3",
    "MAGNET 3 on",
    "MAGNET 3 ON OFF",
  ] {
    expect (line, send(edit deck, line)) == (line, "ERR syntax")
  }

  expect send(edit deck, "DISPENSE 4:A1 ABOVE") == "ERR volume"
}
