// Loading wells and throwing things away, from the caller's side.
import ./benches { cleanup_bench, column_bench }
import ./deck { Deck }
import ./driver { deck_after, listed, perform, send }

// ## Loading

test "a well reports its volume, its height and its ingredients" {
  var deck = deck_after(["PLACE 2 flat96", "REAGENT 2:H12 water 40", "REAGENT 2:H12 tris 10"])
  expect send(edit deck, "WELL 2:H12") == """
    OK 3
    well 2:H12 shared volume=50 height=1.506 capacity=358.378
    reagent tris 10
    reagent water 40
    """
  expect send(edit deck, "WELL 2:A1") == "OK 1\nwell 2:A1 plain volume=0 height=0 capacity=358.378"
}

test "each well of a block gets its own sample, or the same reagent" {
  var deck = deck_after([
    "PLACE 1 flat384",
    "SAMPLE 1:B2-C3 dna 5",
    "SAMPLE 1:A1 control 0.001",
    "REAGENT 1:O24-P24 water 7",
  ])
  expect listed(edit deck, "WELL 1:B2") == "sample dna-B2 5"
  expect listed(edit deck, "WELL 1:C3") == "sample dna-C3 5"
  expect listed(edit deck, "WELL 1:D2") == ""
  expect listed(edit deck, "WELL 1:A1") == "sample control 0.001"
  expect listed(edit deck, "WELL 1:P24") == "reagent water 7"
}

test "a block is refused if it would make a name that is taken" {
  var deck = cleanup_bench(["SAMPLE 4:A1-A1 lib-C2 5"])
  expect listed(edit deck, "WELL 4:A1") == "sample lib-C2 5"
  expect send(edit deck, "SAMPLE 4:A2-H2 lib 5") == "ERR duplicate well=4:C2"
  expect listed(edit deck, "WELL 4:A2") == ""
  perform(edit deck, ["SAMPLE 4:A2-B2 lib 5", "SAMPLE 4:C2 lib 5"])
}

test "a well can be loaded to the brim, and not a nanoliter more" {
  var deck = deck_after(["PLACE 1 flat96", "REAGENT 1:B1 water 358.378"])
  expect send(edit deck, "REAGENT 1:A1-C1 water 0.001") == "ERR spill well=1:B1"
  expect send(edit deck, "SAMPLE 1:C1 dna 9223372036854775.807") == "ERR spill well=1:C1"
}

test "loading can't mix up samples, or put one with a shared reagent" {
  var deck = deck_after(["PLACE 1 pcr96", "SAMPLE 1:A1 ann 5", "REAGENT 1:B1 water 5"])
  expect send(edit deck, "SAMPLE 1:A1 bob 5") == "ERR mixup well=1:A1"
  expect send(edit deck, "SAMPLE 1:C1 ann 5") == "ERR duplicate well=1:C1"
  expect send(edit deck, "SAMPLE 1:B1 bob 5") == "ERR shared well=1:B1"
  expect send(edit deck, "REAGENT 1:A1 water 5") == "ERR shared well=1:A1"
}

test "a run can have 20,000 ingredients, and then only more of the reagents that it has" {
  var deck = deck_after(["PLACE 1 pcr96", "REAGENT 1:H12 water 1", "SAMPLE 1:A1-F5 dna 1"])
  for number in 0..52 {
    perform(edit deck, ["PLACE 2 flat384", "SAMPLE 2:A1-P24 plate{number} 1", "DISCARD 2"])
  }

  perform(edit deck, ["SAMPLE 1:A6 last 1", "REAGENT 1:A7 water 1"])
  expect send(edit deck, "SAMPLE 1:A8 extra 1") == "ERR quota"
  expect send(edit deck, "REAGENT 1:A8 tris 1") == "ERR quota"
  expect send(edit deck, "REAGENT 1:A8 water 1 BEADS") == "ERR kind"
}

// ## The ways to load a reagent

test "a reagent is always loaded the same way until a reset, even once it's all in the waste" {
  var deck = cleanup_bench(["DISCARD 2", "PLACE 2 trough12"])
  for line in ["ethanol 10", "ethanol 10 BEADS", "water 10 BINDS", "ampure 10 BINDS", "ampure 10"] {
    expect (line, send(edit deck, "REAGENT 2:A5 {line}")) == (line, "ERR kind")
  }

  perform(edit deck, [
    "REAGENT 2:A5 ethanol 10 BINDS",
    "SAMPLE 4:A1 ethanol 10",
    "REAGENT 2:A6 ann 1 BINDS",
  ])
  perform(edit deck, ["RESET", "PLACE 2 trough12", "REAGENT 2:A5 ethanol 10"])
}

test "any other refusal outranks a reagent's kind, and a refused line doesn't settle it" {
  var deck = cleanup_bench(["REAGENT 4:B1 water 200"])
  expect send(edit deck, "REAGENT 3:A1 ethanol 10") == "ERR shared well=3:A1"
  expect send(edit deck, "REAGENT 4:A1-B1 ethanol 10") == "ERR spill well=4:B1"
  expect send(edit deck, "REAGENT 4:H1-I1 ethanol 10") == "ERR reach well=4:I1"
  expect send(edit deck, "REAGENT 5:A1 ethanol 10") == "ERR no_plate"
  expect send(edit deck, "REAGENT 4:A1-B1 salt 10 BINDS") == "ERR spill well=4:B1"
  perform(edit deck, ["REAGENT 4:A1 salt 10"])
}

// ## Waste

test "all that was loaded is in the wells, the tips or the waste" {
  var deck = column_bench(["PICKUP 1:A1 2", "DRAW 3:A1 10", "BLOWOUT", "DRAW 3:A1 1", "DROP"])
  perform(edit deck, ["PICKUP 1:A2 1", "DRAW 2:A1 0.007"])
  expect send(edit deck, "WASTE") == "OK 3\nwaste volume=22\nsample dna-A1 11\nsample dna-B1 11"
  expect send(edit deck, "TOTALS") == "OK 4\nloaded 10400\nwells 10377.993\ntips 0.007\nwaste 22"
  perform(edit deck, ["DISCARD 3", "DISCARD 1"])
  expect send(edit deck, "TOTALS") == "OK 4\nloaded 10400\nwells 9999.993\ntips 0.007\nwaste 400"
  expect send(edit deck, "DECK") == "OK 2\nslot 2 trough12\nslot 4 flat96"
}

test "blowing out a tip doesn't clean it, or make a clean one dirty" {
  var deck = column_bench(["PICKUP 1:A1", "DRAW 3:A1 10", "BLOWOUT"])
  expect send(edit deck, "DRAW 2:A1 10") == "ERR shared tip=1 well=2:A1"
  perform(edit deck, ["DROP", "PICKUP 1:A2", "DRAW 2:A1 10", "BLOWOUT", "DRAW 2:A1 10"])
}

test "a sample's name stays taken after its plate is discarded, until a reset" {
  var deck = column_bench(["PICKUP 1:A1", "DRAW 3:A1 10", "DISCARD 3"])
  expect send(edit deck, "SAMPLE 4:A1-H1 dna 5") == "ERR duplicate well=4:A1"
  perform(edit deck, ["RESET"])
  expect deck == Deck.new()
}
