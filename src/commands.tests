import ./benches { column_bench, stock_bench }
import ./deck { Deck }
import ./driver { deck_after, listed, perform, role, send }

// ## Laying out

test "a well reports its volume, its height and its ingredients" {
  var deck = deck_after(["PLACE 2 flat96", "REAGENT 2:H12 water 40", "REAGENT 2:H12 tris 10"])
  expect send(edit deck, "WELL 2:H12") == """
    OK 3
    well 2:H12 shared volume=50 height=1.506 capacity=358.378
    reagent tris 10
    reagent water 40
    """
  expect send(edit deck, "WELL 2:A1") == "OK 1\nwell 2:A1 plain volume=0 height=0 capacity=358.378"
}

test "each well of a block gets its own sample, or the same reagent" {
  var deck = deck_after([
    "PLACE 1 flat384",
    "SAMPLE 1:B2-C3 dna 5",
    "SAMPLE 1:A1 control 0.001",
    "REAGENT 1:O24-P24 water 7",
  ])
  expect listed(edit deck, "WELL 1:B2") == "sample dna-B2 5"
  expect listed(edit deck, "WELL 1:C3") == "sample dna-C3 5"
  expect listed(edit deck, "WELL 1:D2") == ""
  expect listed(edit deck, "WELL 1:A1") == "sample control 0.001"
  expect listed(edit deck, "WELL 1:P24") == "reagent water 7"
}

test "a well can be loaded to the brim, and not a nanoliter more" {
  var deck = deck_after(["PLACE 1 flat96", "REAGENT 1:B1 water 358.378"])
  expect send(edit deck, "REAGENT 1:A1-C1 water 0.001") == "ERR spill well=1:B1"
  expect send(edit deck, "SAMPLE 1:C1 dna 9223372036854775.807") == "ERR spill well=1:C1"
}

test "loading can't mix up samples, or put one with a shared reagent" {
  var deck = deck_after(["PLACE 1 pcr96", "SAMPLE 1:A1 ann 5", "REAGENT 1:B1 water 5"])
  expect send(edit deck, "SAMPLE 1:A1 bob 5") == "ERR mixup well=1:A1"
  expect send(edit deck, "SAMPLE 1:C1 ann 5") == "ERR duplicate well=1:C1"
  expect send(edit deck, "SAMPLE 1:B1 bob 5") == "ERR shared well=1:B1"
  expect send(edit deck, "REAGENT 1:A1 water 5") == "ERR shared well=1:A1"
}

test "a run can have 20,000 ingredients, and then only more of the reagents that it has" {
  var deck = deck_after(["PLACE 1 pcr96", "REAGENT 1:H12 water 1", "SAMPLE 1:A1-F5 dna 1"])
  for number in 0..52 {
    perform(edit deck, ["PLACE 2 flat384", "SAMPLE 2:A1-P24 plate{number} 1", "DISCARD 2"])
  }

  perform(edit deck, ["SAMPLE 1:A6 last 1", "REAGENT 1:A7 water 1"])
  expect send(edit deck, "SAMPLE 1:A8 extra 1") == "ERR quota"
  expect send(edit deck, "REAGENT 1:A8 tris 1") == "ERR quota"
  expect send(edit deck, "REAGENT 1:A8 water 1 BEADS") == "ERR kind"
}

// ## What the tips have touched

test "a tip that has touched a sample never enters a shared reagent, even when it's empty" {
  var deck = column_bench(["PICKUP 1:A1", "DRAW 2:A1 20", "DISPENSE 3:A1 10"])
  expect send(edit deck, "DISPENSE 2:A1 10") == "ERR shared tip=1 well=2:A1"
  perform(edit deck, ["DISPENSE 3:A1 10"])
  expect send(edit deck, "TIPS").lines()[1..4].join(", ")
    == "tip 1 volume=0 capacity=200, reagent water trace, sample dna-A1 trace"
  expect send(edit deck, "DRAW 2:A1 20") == "ERR shared tip=1 well=2:A1"
  perform(edit deck, ["DROP", "PICKUP 1:A2", "DRAW 2:A1 20"])
}

test "one used tip keeps the whole row out of a reagent, unless it stays up" {
  var deck = column_bench(["PICKUP 1:A1", "DRAW 3:A1 0,0,0,0,0,0,0,1"])
  expect send(edit deck, "DRAW 2:A1 20") == "ERR shared tip=8 well=2:A1"
  perform(edit deck, ["DRAW 2:A1 20,20,20,20,20,20,20,0"])
  expect listed(edit deck, "WELL 2:A1") == "reagent water 9860"
}

test "a tip can go back to its own sample, but not to another" {
  var deck = column_bench(["PICKUP 1:A1 2", "DRAW 3:A1 5", "DISPENSE 4:A1 5", "DRAW 3:A1 5"])
  expect send(edit deck, "DRAW 3:B1 5") == "ERR mixup tip=1 well=3:B1"
  expect send(edit deck, "DISPENSE 4:B1 5") == "ERR mixup tip=1 well=4:B1"
  expect send(edit deck, "DISPENSE 2:A2 5") == "ERR mixup tip=2 well=2:A2"
}

test "a sample is followed through a well that a used tip only drew from" {
  var deck = column_bench(["PICKUP 1:A1 1", "DRAW 2:A1 100", "DISPENSE 4:A1 100", "DRAW 3:A1 1"])
  perform(edit deck, ["DRAW 4:A1 1", "DROP", "PICKUP 1:B1 1", "DRAW 4:A1 1"])
  expect listed(edit deck, "WELL 4:A1") == "reagent water 98, sample dna-A1 trace"
  expect send(edit deck, "DRAW 2:A1 1") == "ERR shared tip=1 well=2:A1"
  expect send(edit deck, "DISPENSE 3:B1 1") == "ERR mixup tip=1 well=3:B1"
}

test "in a trough, the first tip picks up what the last one brings" {
  var deck = column_bench(["PICKUP 1:A1", "DRAW 2:A1 200", "DISPENSE 2:A2 200"])
  perform(edit deck, ["DRAW 3:A1 0,0,0,0,0,0,0,1", "DRAW 2:A2 1"])
  expect send(edit deck, "DRAW 2:A1 1,0,0,0,0,0,0,0") == "ERR shared tip=1 well=2:A1"
}

test "an emptied well is still a reagent's or a sample's" {
  var deck =
    column_bench(["REAGENT 4:A1 tris 5", "PICKUP 1:A1 1", "DRAW 4:A1 5 AT 0", "DRAW 3:A1 50 AT 0"])
  expect send(edit deck, "DISPENSE 4:A1 5") == "ERR shared tip=1 well=4:A1"
  expect send(edit deck, "SAMPLE 3:A1 bob 5") == "ERR mixup well=3:A1"
  expect send(edit deck, "REAGENT 3:A1 tris 5") == "ERR shared well=3:A1"
}

// ## Pooling

test "samples can be dispensed into a pool, and portions taken from it" {
  var deck = column_bench(["POOL 2:A2", "PICKUP 1:A1 2", "DRAW 3:A1 30,10", "DISPENSE 2:A2 30,10"])
  expect send(edit deck, "DRAW 3:A1 1") == "ERR mixup tip=1 well=3:A1"
  perform(edit deck, ["MIX 2:A2 1", "DRAW 2:A2 2 AT 0", "DISPENSE 4:A1 2"])
  expect listed(edit deck, "WELL 4:A1") == "sample dna-A1 1.5, sample dna-B1 0.5"
}

test "a pool takes a new sample only from a dispense, and a portion of it isn't a pool" {
  var deck = column_bench(["POOL 3:A1", "PICKUP 1:A1 1", "DRAW 3:B1 10"])
  expect send(edit deck, "DRAW 3:A1 1") == "ERR mixup tip=1 well=3:A1"
  expect send(edit deck, "MIX 3:A1 1") == "ERR mixup tip=1 well=3:A1"
  expect send(edit deck, "SAMPLE 3:A1 bob 1") == "ERR mixup well=3:A1"
  perform(edit deck, ["DISPENSE 3:A1 10", "DRAW 3:A1 5", "DISPENSE 4:A1 5", "DROP"])
  perform(edit deck, ["PICKUP 1:B1 1", "DRAW 3:B1 5"])
  expect send(edit deck, "DISPENSE 4:A1 5") == "ERR mixup tip=1 well=4:A1"
}

test "a pool's first sample can be loaded, but can't come on a tip that only draws" {
  var deck = column_bench(["POOL 4:A1-A2", "SAMPLE 4:A1 ann 5", "PICKUP 1:A1 1", "DRAW 2:A1 100"])
  perform(edit deck, ["DISPENSE 4:A2 100", "DRAW 3:A1 1"])
  expect send(edit deck, "DRAW 4:A2 1") == "ERR carryover well=4:A2"
  perform(edit deck, ["DISPENSE 4:A2 1"])
  expect listed(edit deck, "WELL 4:A2") == "reagent water 100, sample dna-A1 1"
  expect send(edit deck, "SAMPLE 4:A2 bob 5") == "ERR mixup well=4:A2"
}

test "a well can't be both a pool and a shared reagent" {
  var deck = column_bench(["POOL 2:A2", "REAGENT 2:A4 tris 5"])
  expect send(edit deck, "POOL 2:A3-A4") == "ERR shared well=2:A4"
  expect send(edit deck, "REAGENT 2:A2 tris 5") == "ERR shared well=2:A2"
}

// ## Carrying a sample over on a tip

// Also has three pools: 4:A1 with dna-A1, 4:A2 with dna-B1, and 4:A3, which is empty. There's one
// new tip on the head.
fn bench_with_pools(then: [Str]) -> Deck {
  var deck =
    column_bench(["POOL 4:A1-A3", "PICKUP 1:A1 1", "DRAW 3:A1 40", "DISPENSE 4:A1 40", "DROP"])
  perform(edit deck, ["PICKUP 1:B1 1", "DRAW 3:B1 40", "DISPENSE 4:A2 40", "DROP", "PICKUP 1:C1 1"])
  perform(edit deck, then)
  deck
}

test "a tip that tops up one pool with water can't go on to another" {
  var deck = bench_with_pools(["DRAW 2:A1 30", "DISPENSE 4:A1 10"])
  expect send(edit deck, "DISPENSE 4:A2 10") == "ERR carryover well=4:A2"
  expect send(edit deck, "DISPENSE 4:A3 10") == "ERR carryover well=4:A3"
  perform(edit deck, ["DISPENSE 4:A1 10"])
}

test "the rest of a sample that went into a pool can't take the pool's other samples elsewhere" {
  var deck = bench_with_pools(["DRAW 3:C1 40", "DISPENSE 4:A1 10"])
  for well in ["4:A2", "4:A3", "4:A4"] {
    expect send(edit deck, "DISPENSE {well} 10") == "ERR carryover well={well}"
  }

  perform(edit deck, ["DISPENSE 4:A1 10"])
}

test "a trace is still carried over if it goes by way of a plain well" {
  var deck = bench_with_pools(["DRAW 2:A1 100", "DISPENSE 4:A1 10", "DISPENSE 4:A4 90", "DROP"])
  perform(edit deck, ["PICKUP 1:D1 1", "DRAW 4:A4 10"])
  expect send(edit deck, "DISPENSE 4:A2 10") == "ERR carryover well=4:A2"
}

test "a well that was emptied of one sample can't start a pool of others" {
  (emptied, volume) = each(("3:D1", 50), ("4:A1", 40))
  var deck = bench_with_pools(["DRAW {emptied} {volume} AT 0"])
  perform(edit deck, ["DROP", "POOL {emptied}", "PICKUP 1:D1 1", "DRAW 3:C1 10"])
  expect send(edit deck, "DISPENSE {emptied} 10") == "ERR carryover well={emptied}"
}

test "eight samples can be split between two pools" {
  var deck = column_bench(["POOL 2:A2-A3", "PICKUP 1:A1", "DRAW 3:A1 20", "DISPENSE 2:A2 10"])
  expect send(edit deck, "DISPENSE 2:A3 10,10,10,10,10,10,10,0") == "ERR carryover well=2:A3"
  perform(edit deck, ["DISPENSE 2:A3 10"])
}

test "a sample that is diluted to under a nanoliter can still be pooled" {
  var deck = bench_with_pools(["DRAW 2:A1 100", "DRAW 3:C1 0.001", "DISPENSE 4:A4 100", "DROP"])
  perform(edit deck, ["PICKUP 1:D1 1", "DRAW 4:A4 1", "DISPENSE 4:A1 1"])
  expect listed(edit deck, "WELL 4:A1") == "reagent water 1, sample dna-A1 40, sample dna-C1 trace"
}

// ## Sharing a master mix

// Also has a mix of water and enzyme in 4:A1. The tip that added the enzyme is still on the head.
fn bench_with_mix(then: [Str]) -> Deck {
  var deck = stock_bench(["PICKUP 1:A1 1", "DRAW 2:A1 150", "DISPENSE 4:A1 150", "DROP"])
  perform(edit deck, ["PICKUP 1:B1 1", "DRAW 2:A2 50", "DISPENSE 4:A1 50"])
  perform(edit deck, then)
  deck
}

test "a mix that is marked as shared is protected like any reagent" {
  var deck = bench_with_mix(["SHARE 4:A1", "DRAW 4:A1 20", "DISPENSE 3:A1 20"])
  expect send(edit deck, "DRAW 4:A1 20") == "ERR shared tip=1 well=4:A1"
  expect send(edit deck, "WELL 4:A1") == """
    OK 3
    well 4:A1 shared volume=180 height=5.343 capacity=2241.334
    reagent enzyme 45
    reagent water 135
    """
  expect send(edit deck, "POOL 4:A1") == "ERR shared well=4:A1"
  expect send(edit deck, "SAMPLE 4:A1 bob 5") == "ERR shared well=4:A1"
  expect send(edit deck, "TOTALS").lines()[1] == "loaded 6020"
}

test "a mix can't be shared once a used tip has been back in it" {
  var deck = bench_with_mix(["DRAW 4:A1 20", "DISPENSE 3:A1 20", "DRAW 4:A1 20"])
  expect send(edit deck, "SHARE 4:A1") == "ERR shared well=4:A1"
}

test "a refused SHARE names the first well at fault, going down each column, and marks none" {
  var deck = bench_with_mix(["POOL 4:A2"])
  expect send(edit deck, "SHARE 4:A1-B2") == "ERR empty well=4:B1"
  expect role(edit deck, "4:A1") == "plain"
  expect send(edit deck, "SHARE 4:A2") == "ERR shared well=4:A2"
  expect send(edit deck, "SHARE 1:A1") == "ERR no_plate"
  expect send(edit deck, "SHARE 4:A13") == "ERR reach well=4:A13"
  expect send(edit deck, "SHARE 4:A1-Z99") == "ERR empty well=4:B1"
  expect send(edit deck, "SHARE 2:A1-B3") == "ERR reach well=2:B1"
}

test "a block is shared whole, and the wells beside it aren't" {
  var deck = stock_bench(["PICKUP 1:A1 3", "DRAW 2:A1 30", "DISPENSE 4:A1 10"])
  perform(edit deck, ["DISPENSE 4:A2 0.001", "DISPENSE 4:A3 10", "SHARE 4:A1-B2"])
  for well in ["4:A1", "4:B1", "4:A2", "4:B2"] { expect role(edit deck, well) == "shared" }
  for well in ["4:C1", "4:A3", "3:A1"] { expect role(edit deck, well) == "plain" }
}

test "a pool can't be shared even if it has only a reagent, nor a sample even if it's used up" {
  var deck = bench_with_mix(["POOL 4:A1"])
  expect send(edit deck, "SHARE 4:A1") == "ERR shared well=4:A1"
  expect send(edit deck, "SHARE 3:A1") == "ERR shared well=3:A1"
  perform(edit deck, ["DRAW 3:A1 20 AT 0"])
  expect send(edit deck, "SHARE 3:A1") == "ERR shared well=3:A1"
}

test "a mix that is used up can't be shared" {
  var deck = bench_with_mix(["DRAW 4:A1 200 AT 0"])
  expect send(edit deck, "SHARE 4:A1") == "ERR empty well=4:A1"
}

test "sharing a shared well changes nothing, even if it's empty" {
  var deck = stock_bench(["REAGENT 4:H1 water 30", "PICKUP 1:A1 1", "DRAW 4:H1 30 AT 0"])
  before = copy deck
  perform(edit deck, ["SHARE 4:H1", "SHARE 2:A1-A2"])
  expect deck == before
  perform(edit deck, ["DRAW 2:A1 20", "DISPENSE 4:H1 50"])
}

// ## Keeping a shared reagent pure

test "a tip can't take one reagent into another's stock, even as a trace" {
  var deck = stock_bench(["PICKUP 1:A1 1", "DRAW 2:A2 50"])
  expect send(edit deck, "DISPENSE 2:A1 50") == "ERR foreign tip=1 well=2:A1"
  expect send(edit deck, "DISPENSE 2:A1 51") == "ERR short tip=1 well=2:A1"
  perform(edit deck, ["BLOWOUT"])
  expect send(edit deck, "DRAW 2:A1 10") == "ERR foreign tip=1 well=2:A1"
  expect send(edit deck, "MIX 2:A1 10") == "ERR foreign tip=1 well=2:A1"
  expect listed(edit deck, "WELL 2:A1") == "reagent water 5000"
}

test "the first tip that brings a foreign reagent is named, unless it stays up" {
  var deck = stock_bench(["PICKUP 1:A1 3", "DRAW 2:A2 0,10,10"])
  expect send(edit deck, "DRAW 2:A1 10") == "ERR foreign tip=2 well=2:A1"
  expect send(edit deck, "TIPS").lines()[1..3].join(", ")
    == "tip 1 volume=0 capacity=200, tip 2 volume=10 capacity=200"
  expect send(edit deck, "DRAW 2:A1 10,0,10") == "ERR foreign tip=3 well=2:A1"
  perform(edit deck, ["DRAW 2:A1 10,0,0"])
}

test "each tip can go back to its own primer, but not on to the next" {
  var deck = stock_bench(["REAGENT 4:A1-B1 i701 50", "REAGENT 4:C1 i702 50", "PICKUP 1:A1 2"])
  perform(edit deck, ["DRAW 4:B1 5", "DRAW 4:B1 5"])
  expect send(edit deck, "DRAW 4:A1 5") == "ERR foreign tip=2 well=4:B1"
}

test "any other refusal outranks a foreign reagent, even if a later tip is its cause" {
  var deck = stock_bench(["SAMPLE 3:B1 bob 20", "PICKUP 1:A1 2"])
  perform(edit deck, ["DRAW 2:A2 10,0", "DRAW 3:A1 0,5"])
  expect send(edit deck, "DRAW 2:A1 10") == "ERR shared tip=2 well=2:A1"

  // The first tip has enzyme, and is over water in each of these steps.
  perform(edit deck, ["REAGENT 3:A2-A4 water 50", "SAMPLE 3:B3 cat 20"])
  perform(edit deck, ["DISPENSE 3:A4 0,5"])
  for (line, refusal) in [
    ("DRAW 3:A4 1", "foreign tip=1 well=3:A4"),
    ("DRAW 3:A4 1,6", "air tip=2 well=3:B4"),
    ("MIX 3:A4 1,201", "overfill tip=2 well=3:B4"),
    ("DISPENSE 3:A4 1", "short tip=2 well=3:B4"),
    ("DRAW 3:A3 1", "mixup tip=2 well=3:B3"),
  ] {
    expect send(edit deck, line) == "ERR {refusal}"
  }
}

test "a later tip's spill or carryover outranks a foreign reagent too" {
  var deck = stock_bench(["REAGENT 3:A2-A3 water 50", "REAGENT 3:B2 water 205", "POOL 3:B3"])
  perform(edit deck, ["SAMPLE 3:B1 bob 20", "PICKUP 1:A1 2", "DRAW 2:A2 10,0", "DRAW 2:A1 0,10"])
  expect send(edit deck, "DISPENSE 3:A2 5") == "ERR spill tip=2 well=3:B2"
  perform(edit deck, ["DISPENSE 3:A1 0,5"])
  expect send(edit deck, "DISPENSE 3:A3 5") == "ERR carryover well=3:B3"
}

test "a shared mix takes more of what it has, and a stock takes a new reagent only by hand" {
  var deck = bench_with_mix(["SHARE 4:A1"])
  expect send(edit deck, "DRAW 2:A2 10") == "ERR foreign tip=1 well=2:A2"
  perform(edit deck, ["DROP", "PICKUP 1:C1 1", "DRAW 2:A1 20", "DISPENSE 4:A1 20"])
  expect send(edit deck, "DRAW 2:A1 20") == "ERR foreign tip=1 well=2:A1"
  perform(edit deck, ["REAGENT 2:A1 enzyme 1", "DRAW 2:A1 20"])
  perform(edit deck, ["REAGENT 2:A1 tris 1", "DRAW 2:A1 20"])
  expect send(edit deck, "DISPENSE 4:A1 20") == "ERR foreign tip=1 well=4:A1"
}

test "a shared well that has only touched a reagent takes a trace of it, but no more" {
  var deck = bench_with_mix(["REAGENT 2:A3 tris 100", "DROP", "PICKUP 1:C1 1", "DRAW 2:A3 10"])
  perform(edit deck, ["DRAW 4:A1 20", "SHARE 4:A1"])
  expect listed(edit deck, "WELL 4:A1")
    == "reagent enzyme 45, reagent tris trace, reagent water 135"
  expect send(edit deck, "DISPENSE 4:A1 30") == "ERR foreign tip=1 well=4:A1"
  perform(edit deck, ["BLOWOUT", "DRAW 4:A1 30", "DISPENSE 4:A1 30"])
}

test "a stock that is used up still takes no other reagent" {
  var deck = stock_bench(["REAGENT 4:H1 water 30", "PICKUP 1:A1 1", "DRAW 4:H1 30 AT 0"])
  perform(edit deck, ["DROP", "PICKUP 1:B1 1", "DRAW 2:A2 10"])
  expect send(edit deck, "DISPENSE 4:H1 10") == "ERR foreign tip=1 well=4:H1"
}

test "an old trace doesn't let a tip pour its reagent into a stock of another" {
  var deck = stock_bench(["REAGENT 4:A1 ethanol 100 BINDS", "PICKUP 1:A1 1"])
  perform(edit deck, ["DRAW 4:A1 100 AT 0", "DISPENSE 4:A1 100", "DRAW 4:A1 100 AT 0"])
  perform(edit deck, ["REAGENT 4:A1 water 100"])
  for line in ["DISPENSE 4:A1 100", "DISPENSE 4:A1 100 ABOVE", "MIX 4:A1 10", "DRAW 4:A1 10"] {
    expect (line, send(edit deck, line)) == (line, "ERR foreign tip=1 well=4:A1")
  }

  expect send(edit deck, "DISPENSE 4:A1 101") == "ERR short tip=1 well=4:A1"
  perform(edit deck, ["BLOWOUT", "DRAW 4:A1 10", "DISPENSE 4:A1 10"])
  expect listed(edit deck, "WELL 4:A1") == "reagent ethanol trace, reagent water 100"
}

test "the first tip that is foreign in either way is named" {
  (tris, enzyme) = each(("50,0", "0,10"), ("0,50", "10,0"))
  var deck = stock_bench(["REAGENT 2:A3 tris 50", "PICKUP 1:A1 2", "DRAW 2:A3 {tris} AT 0"])
  perform(edit deck, ["DRAW 2:A2 {enzyme}", "REAGENT 2:A3 water 100"])
  expect send(edit deck, "DISPENSE 2:A3 5") == "ERR foreign tip=1 well=2:A3"
  expect send(edit deck, "DISPENSE 2:A3 0,5") == "ERR foreign tip=2 well=2:A3"
}

test "a tip or a shared well holds a reagent that is diluted to a trace" {
  var deck = stock_bench(["REAGENT 2:A1 tris 0.001", "PICKUP 1:A1 1", "DRAW 2:A1 100"])
  perform(edit deck, ["DISPENSE 4:A1 50", "SHARE 4:A1", "DISPENSE 4:A1 50"])
  expect listed(edit deck, "WELL 4:A1") == "reagent tris trace, reagent water 100"
  perform(edit deck, ["DRAW 4:A1 100 AT 0", "REAGENT 4:A1 water 10"])
  expect send(edit deck, "DISPENSE 4:A1 50") == "ERR foreign tip=1 well=4:A1"
}

// ## Waste

test "all that was loaded is in the wells, the tips or the waste" {
  var deck = column_bench(["PICKUP 1:A1 2", "DRAW 3:A1 10", "BLOWOUT", "DRAW 3:A1 1", "DROP"])
  perform(edit deck, ["PICKUP 1:A2 1", "DRAW 2:A1 0.007"])
  expect send(edit deck, "WASTE") == "OK 3\nwaste volume=22\nsample dna-A1 11\nsample dna-B1 11"
  expect send(edit deck, "TOTALS") == "OK 4\nloaded 10400\nwells 10377.993\ntips 0.007\nwaste 22"
  perform(edit deck, ["DISCARD 3", "DISCARD 1"])
  expect send(edit deck, "TOTALS") == "OK 4\nloaded 10400\nwells 9999.993\ntips 0.007\nwaste 400"
  expect send(edit deck, "DECK") == "OK 2\nslot 2 trough12\nslot 4 flat96"
}

test "blowing out a tip doesn't clean it, or make a clean one dirty" {
  var deck = column_bench(["PICKUP 1:A1", "DRAW 3:A1 10", "BLOWOUT"])
  expect send(edit deck, "DRAW 2:A1 10") == "ERR shared tip=1 well=2:A1"
  perform(edit deck, ["DROP", "PICKUP 1:A2", "DRAW 2:A1 10", "BLOWOUT", "DRAW 2:A1 10"])
}

test "a sample's name stays taken after its plate is discarded, until a reset" {
  var deck = column_bench(["PICKUP 1:A1", "DRAW 3:A1 10", "DISCARD 3"])
  expect send(edit deck, "SAMPLE 4:A1-H1 dna 5") == "ERR duplicate well=4:A1"
  perform(edit deck, ["RESET"])
  expect deck == Deck.new()
}
