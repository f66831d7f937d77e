// A bead cleanup and its parts, from the caller's side.
import ./benches { cleanup_bench }
import ./deck { Deck }
import ./driver { deck_after, listed, perform, send }
import ./units

// The cleanup bench, with this much ampure in with ann. The tip that added it is still on the head.
fn bench_with_beads(volume: Str, then: [Str]) -> Deck {
  var deck = cleanup_bench(["PICKUP 1:A1 1", "DRAW 2:A1 {volume}", "DISPENSE 3:A1 {volume}"])
  perform(edit deck, then)
  deck
}

// ## DNA and beads

test "each sample of a block gets the whole mass of DNA, which isn't counted as liquid" {
  var deck = cleanup_bench(["SAMPLE 4:A1-B1 lib 10 DNA 1000000", "SAMPLE 4:C1 cy 10 DNA 0.001"])
  expect listed(edit deck, "WELL 4:B1") == "dna lib-B1 1000000, sample lib-B1 10"
  expect listed(edit deck, "WELL 4:C1") == "dna cy 0.001, sample cy 10"
  expect send(edit deck, "TOTALS") == "OK 4\nloaded 15080\nwells 15080\ntips 0\nwaste 0"
}

test "DNA goes with the liquid to the nearest thousandth, and leaves no trace" {
  var deck = cleanup_bench(["SAMPLE 4:A1 cy 10 DNA 0.001", "PICKUP 1:A1 1", "DRAW 4:A1 4"])
  expect listed(edit deck, "TIPS") == "sample cy 4"
  perform(edit deck, ["DRAW 4:A1 4"])
  expect listed(edit deck, "WELL 4:A1") == "sample cy 2"
  expect listed(edit deck, "TIPS") == "dna cy 0.001, sample cy 8"
  perform(edit deck, ["BLOWOUT"])
  expect listed(edit deck, "TIPS") == "sample cy trace"
  expect listed(edit deck, "WASTE") == "dna cy 0.001, sample cy 8"
}

test "beads come with their reagent, and go with the liquid into the waste" {
  var deck = bench_with_beads("50", [
    "DRAW 3:A1 90",
    each("BLOWOUT", "DROP"),
    "REAGENT 2:A1 ampure 1.5 BEADS",
  ])
  expect listed(edit deck, "WASTE") == "beads 45, dna ann 450, reagent ampure 45, sample ann 45"
  expect listed(edit deck, "WELL 2:A1") == "beads 4951.5, reagent ampure 4951.5"
  expect listed(edit deck, "WELL 2:A2") == "reagent ethanol 5000"
}

// ## The magnet

test "the magnet shows in DECK, and a plate's beads and DNA are discarded with it, even when dry" {
  var deck = bench_with_beads("50", [
    "DRAW 3:A1 90", "BLOWOUT", "MAGNET 3 ON", "MAGNET 3 ON", "MAGNET 4 OFF",
  ])
  expect send(edit deck, "DECK")
    == "OK 4\nslot 1 tips200 tips=95\nslot 2 trough12\nslot 3 pcr96 magnet\nslot 4 pcr96"
  perform(edit deck, ["DRAW 3:A1 10 AT 0", "DISCARD 3"])
  expect listed(edit deck, "WASTE") == "beads 50, dna ann 500, reagent ampure 45, sample ann 45"
  perform(edit deck, ["PLACE 3 pcr96"])
  expect send(edit deck, "DECK").lines()[3] == "slot 3 pcr96"
}

test "the magnet keeps beads in a trough, but doesn't act on a tip or on another plate" {
  var deck = cleanup_bench([
    "PICKUP 1:A1", "MAGNET 3 ON", "DRAW 2:A1 10", "DISPENSE 3:A2 5", "MAGNET 2 ON", "DRAW 2:A1 100",
  ])
  expect listed(edit deck, "WELL 3:H2") == "beads 5, reagent ampure 5"
  expect listed(edit deck, "WELL 2:A1") == "beads 4920, reagent ampure 4120"
}

test "a magnet needs a plate" {
  var deck = cleanup_bench([])
  expect send(edit deck, "MAGNET 1 ON") == "ERR no_plate"
  expect send(edit deck, "MAGNET 5 OFF") == "ERR no_plate"
}

// ## Bound DNA

test "DNA is bound only with beads, and from just a third of binder" {
  (lane, added, drawn, expected) = each(
    ("2:A1", "25", "75", "reagent ampure 25, sample ann 50"),
    ("2:A1", "24.999", "74.999", "dna ann 500, reagent ampure 24.999, sample ann 50"),
    ("2:A2", "25", "75", "dna ann 500, reagent ethanol 25, sample ann 50"),
  )

  var deck =
    cleanup_bench(["PICKUP 1:A1 1", "DRAW {lane} {added}", "DISPENSE 3:A1 {added}", "MAGNET 3 ON"])
  perform(edit deck, ["DRAW 3:A1 {drawn} AT 0"])
  expect listed(edit deck, "TIPS") == expected
}

test "binders count together, and a sample with a binder's name isn't one" {
  var deck =
    cleanup_bench(["SAMPLE 3:A2 ethanol 50 DNA 70", "MAGNET 3 ON", "PICKUP 1:A1 1", "DRAW 2:A1 40"])
  perform(edit deck, ["DISPENSE 3:A1 20 ABOVE", "DISPENSE 3:A2 20", "DRAW 3:A2 7"])
  expect listed(edit deck, "TIPS") == "dna ethanol 7, reagent ampure 2, sample ethanol 5"
  perform(edit deck, ["DROP", "PICKUP 1:B1 1", "DRAW 2:A2 5", "DISPENSE 3:A1 5", "DRAW 3:A1 15"])
  expect listed(edit deck, "TIPS") == "reagent ampure 4, reagent ethanol 1, sample ann 10"
}

test "in a trough, DNA is bound for all the tips or for none, however the first one's part rounds" {
  // In both cases, what the first tip leaves is on the other side of a third.
  (sample, ampure, is_bound) = each(("50.001", "25", false), ("0.002", "0.001", true))
  var deck =
    cleanup_bench(["SAMPLE 2:A4 bob {sample} DNA 900", "PICKUP 1:A1 1", "DRAW 2:A1 {ampure}"])
  perform(edit deck, ["DISPENSE 2:A4 {ampure}", "DROP", "MAGNET 2 ON", "PICKUP 1:A2 2"])
  perform(edit deck, ["DRAW 2:A4 {if is_bound { "0.002,0.001" } else { "0.001,10" }} AT 0"])
  expect listed(edit deck, "TIPS").contains("dna bob") == not is_bound
  expect send(edit deck, "TIPS").cut_text("tip 2").1?.contains("dna bob") == not is_bound
}

test "a mix on the magnet draws no beads or bound DNA, and gives back part of the tip's" {
  var deck = bench_with_beads("50", ["DRAW 3:A1 20", "MAGNET 3 ON", "MIX 3:A1 20"])
  expect listed(edit deck, "TIPS") == "beads 5, dna ann 50, reagent ampure 10, sample ann 10"
  expect listed(edit deck, "WELL 3:A1") == "beads 45, dna ann 450, reagent ampure 40, sample ann 40"
  perform(edit deck, ["DROP", "MAGNET 2 ON", "PICKUP 1:A2", "DRAW 2:A1 100"])
  expect listed(edit deck, "WELL 2:A1") == "beads 4950, reagent ampure 4150"
}

test "DNA stays bound though a draw leaves a report with under a third of binder" {
  var deck = bench_with_beads("25", ["MAGNET 3 ON", "DRAW 3:A1 50"])
  expect listed(edit deck, "WELL 3:A1")
    == "beads 25, dna ann 500, reagent ampure 8.333, sample ann 16.667"
  perform(edit deck, ["DRAW 3:A1 25 AT 0", "DROP"])
  expect listed(edit deck, "WASTE") == "reagent ampure 25, sample ann 50"
}

test "the supernatant can be taken off in any two draws" {
  first = each(1..75)
  var deck = bench_with_beads("25", ["MAGNET 3 ON"])
  perform(edit deck, ["DRAW 3:A1 {first}", "DRAW 3:A1 {75 - first} AT 0", "DROP"])
  expect listed(edit deck, "WASTE") == "reagent ampure 25, sample ann 50"
}

test "a liquid that binds still does after it's moved in two portions" {
  var deck = bench_with_beads("25", ["DRAW 3:A1 25", "DISPENSE 4:A1 25", "DRAW 3:A1 10"])
  perform(edit deck, ["DISPENSE 4:A1 10", "MAGNET 4 ON", "DRAW 4:A1 35 AT 0"])
  expect listed(edit deck, "TIPS") == "reagent ampure 11.666, sample ann 23.334"
}

test "DNA stays free though a draw leaves a report with a third of binder" {
  var deck = bench_with_beads("24.999", ["MAGNET 3 ON", "DRAW 3:A1 71.999"])
  expect listed(edit deck, "WELL 3:A1")
    == "beads 24.999, dna ann 20, reagent ampure 1, sample ann 2"
  perform(edit deck, ["DRAW 3:A1 3 AT 0"])
  expect listed(edit deck, "TIPS") == "dna ann 500, reagent ampure 24.999, sample ann 50"
}

test "water frees bound DNA, and ethanol binds it again" {
  var deck = bench_with_beads("25", ["MAGNET 3 ON", "DRAW 3:A1 50", "DROP"])
  perform(edit deck, ["PICKUP 1:B1 1", "DRAW 2:A3 5", "DISPENSE 3:A1 5", "DRAW 3:A1 12"])
  expect listed(edit deck, "TIPS")
    == "dna ann 200, reagent ampure 3.333, reagent water 2, sample ann 6.667"
  perform(edit deck, ["DROP", "PICKUP 1:C1 1", "DRAW 2:A2 2", "DISPENSE 3:A1 2"])
  perform(edit deck, ["DRAW 3:A1 20 AT 0"])
  expect listed(edit deck, "TIPS")
    == "reagent ampure 5, reagent ethanol 2, reagent water 3, sample ann 10"
}

test "a mix with an empty tip leaves DNA as it was, and so does putting a draw back" {
  (beads, drawn, is_bound) = each(("25", "50", true), ("24.999", "71.999", false))
  var deck = bench_with_beads(beads, ["MAGNET 3 ON", "DRAW 3:A1 {drawn}", "BLOWOUT"])
  perform(edit deck, ["MIX 3:A1 1.5", "DRAW 3:A1 1.5", "DISPENSE 3:A1 1.5", "DRAW 3:A1 1.5"])
  expect listed(edit deck, "TIPS").contains("dna ann") == not is_bound
}

test "a sample that is loaded onto beads is bound from just a third of binder" {
  (volume, is_bound) = each(("50", true), ("50.001", false))
  var deck = cleanup_bench(["PICKUP 1:A1 1", "DRAW 2:A1 25", "DISPENSE 4:A1 25", "MAGNET 4 ON"])
  perform(edit deck, ["SAMPLE 4:A1 bob {volume} DNA 500", "DRAW 4:A1 10"])
  expect listed(edit deck, "TIPS").contains("dna bob") == not is_bound
}

test "a blend that is made in the tip binds from just a third of binder" {
  (ampure, blend, expected) = each(
    ("20", "60", "reagent ampure 20, sample ann 40"),
    ("19.999", "59.999", "dna ann 400, reagent ampure 19.999, sample ann 40"),
  )

  var deck = cleanup_bench(["PICKUP 1:A1 1", "DRAW 2:A1 {ampure}", "DRAW 3:A1 40"])
  perform(edit deck, ["DISPENSE 4:A1 {blend}", "MAGNET 4 ON", "DRAW 4:A1 {blend} AT 0"])
  expect listed(edit deck, "TIPS") == expected
}

// ## Dry pellets

// Draws the sample in this well dry on the magnet, and then takes 10 µL of eluate from it.
fn dry_and_elute(edit deck: Deck, well: Str, pellet: Str) {
  perform(edit deck, ["PICKUP 1:A1 1", "DRAW 2:A1 50", "DISPENSE {well} 50", "MAGNET 3 ON"])
  perform(edit deck, ["DRAW {well} 100 AT 0", "DROP"])
  expect send(edit deck, "WELL {well}").contains(" volume=0 ")
  expect listed(edit deck, "WELL {well}") == pellet
  perform(edit deck, ["PICKUP 1:B1 1", "DRAW 2:A3 20", "DISPENSE {well} 20", "DRAW {well} 10"])
}

test "a dry pellet still holds its sample, so its eluate can be pooled" {
  var deck = cleanup_bench(["SAMPLE 4:A1 bob 10 DNA 20", "POOL 4:A1"])
  dry_and_elute(edit deck, "3:A1", "beads 50, dna ann 500, reagent ampure trace, sample ann trace")
  perform(edit deck, ["DISPENSE 4:A1 10"])
  expect listed(edit deck, "WELL 4:A1")
    == "dna ann 250, dna bob 20, reagent ampure trace, reagent water 10, sample ann trace, "
      + "sample bob 10"
}

test "dry beads with no DNA hold no sample" {
  var deck = cleanup_bench(["SAMPLE 4:A1 bob 10 DNA 20", "POOL 4:A1", "SAMPLE 3:A2 cy 50"])
  dry_and_elute(edit deck, "3:A2", "beads 50, reagent ampure trace, sample cy trace")
  expect send(edit deck, "DISPENSE 4:A1 10") == "ERR carryover well=4:A1"
}

test "a dry pool holds even its samples that have no DNA, until the DNA has left too" {
  var deck =
    cleanup_bench(["SAMPLE 3:B1 bob 50", "POOL 3:A1", "POOL 4:A1", "PICKUP 1:A2 1", "DRAW 3:B1 10"])
  perform(edit deck, ["DISPENSE 3:A1 10", "DRAW 3:A1 10", "DROP"])
  dry_and_elute(
    edit deck,
    "3:A1",
    "beads 50, dna ann 416.667, reagent ampure trace, sample ann trace, sample bob trace",
  )
  perform(edit deck, ["DISPENSE 4:A1 10", "DRAW 3:A1 10 AT 0", "DROP", "SAMPLE 3:C1 cy 10"])
  perform(edit deck, ["PICKUP 1:C1 1", "DRAW 3:C1 5"])
  expect send(edit deck, "DISPENSE 3:A1 5") == "ERR carryover well=3:A1"
}

// ## A pool's DNA

// The masses on a report's lines of DNA, in thousandths.
fn dna_masses(edit deck: Deck, request: Str) -> List<Int> {
  send(edit deck, request).lines().filter(line => line.starts_with("dna ")).map(line => {
    units.parse_thousandths(line.words().list()[2]) else panic("{line} has no mass")
  })
}

// Has a pool in 3:A1, with this volume and mass of each sample from some 384-well plates.
fn deck_with_pool(plates: Int, volume: Int, mass: Int) -> Deck {
  var deck = deck_after(["PLACE 3 trough1", "POOL 3:A1"])
  for plate in 0..plates {
    perform(edit deck, ["PLACE 2 flat384", "SAMPLE 2:A1-P24 p{plate} {volume} DNA {mass}"])
    for column in 1..=24 {
      for row in ["A", "B"] {
        perform(edit deck, ["PLACE 1 tips20", "PICKUP 1:A1", "DRAW 2:{row}{column} {volume} AT 0"])
        perform(edit deck, ["DISPENSE 3:A1 {volume} ABOVE", "DROP", "DISCARD 1"])
      }
    }

    perform(edit deck, ["DISCARD 2"])
  }

  perform(edit deck, ["PLACE 1 tips1000", "PICKUP 1:A1 1"])
  deck
}

test "a draw from a weak pool gets its share of all the DNA" {
  (volume, thousandths) = each((8, 3), (10, 4))
  var deck = cleanup_bench(["SAMPLE 4:A1-H1 s 10 DNA 0.004", "POOL 2:A4", "PICKUP 1:A1"])
  perform(edit deck, ["DRAW 4:A1 10 AT 0", "DISPENSE 2:A4 10", "DROP", "PICKUP 1:A2 1"])
  perform(edit deck, ["DRAW 2:A4 {volume} AT 0"])
  expect dna_masses(edit deck, "TIPS") == List.filled(thousandths, 1)
}

test "a microliter of a pool of 384 samples has its share of DNA, when it's drawn or dispensed" {
  var deck = deck_with_pool(plates: 1, volume: 10, mass: 1)
  perform(edit deck, ["DRAW 3:A1 1 AT 0"])
  expect dna_masses(edit deck, "TIPS").sum() == 100
  perform(edit deck, ["DRAW 3:A1 99 AT 0", "PLACE 4 pcr96", "DISPENSE 4:A1 1"])
  expect dna_masses(edit deck, "WELL 4:A1").sum() == 100
}

test "each of 1,000 small draws from a pool of 3,840 samples takes its share of DNA" {
  set_time_limit(120s)
  var deck = deck_with_pool(plates: 10, volume: 5, mass: 5)
  for draws in 1..=1_000 {
    perform(edit deck, ["DRAW 3:A1 1"])
    expect deck.tips[0].liquid.solids.masses.value.values().sum() == draws * 1_000
  }

  expect dna_masses(edit deck, "WELL 3:A1").sum() == 18_200_000
}

// ## A whole cleanup

test "a whole cleanup takes the DNA to a new plate, and none of it to the waste" {
  var deck = bench_with_beads("50", ["MAGNET 3 ON", "DRAW 3:A1 90", "DROP"])
  perform(edit deck, ["PICKUP 1:B1 1", "DRAW 2:A2 190", "DISPENSE 3:A1 190 ABOVE", "DRAW 3:A1 196"])
  perform(edit deck, ["DROP", "MAGNET 3 OFF", "PICKUP 1:C1 1", "DRAW 2:A3 36", "DISPENSE 3:A1 36"])
  perform(edit deck, ["MIX 3:A1 30", "MAGNET 3 ON", "DRAW 3:A1 30", "DISPENSE 4:A1 30"])
  expect send(edit deck, "WELL 4:A1").lines()[0] == "OK 6"
  expect listed(edit deck, "WELL 4:A1")
    == "dna ann 375, reagent ampure 0.075, reagent ethanol 2.85, reagent water 27, sample ann 0.075"
  expect listed(edit deck, "WELL 3:A1")
    == "beads 50, dna ann 125, reagent ampure 0.025, reagent ethanol 0.95, reagent water 9, "
      + "sample ann 0.025"
  expect listed(edit deck, "WASTE") == "reagent ampure 49.9, reagent ethanol 186.2, sample ann 49.9"
  expect send(edit deck, "TOTALS").lines()[1] == "loaded 15050"
}
