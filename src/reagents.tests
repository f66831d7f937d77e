// Shared reagents, from the caller's side.
import ./benches { cleanup_bench, stock_bench }
import ./deck { Deck }
import ./driver { listed, perform, role, send }

// ## Sharing a master mix

// The stock bench, with a mix of water and enzyme in 4:A1. The tip that added the enzyme is still
// on the head.
fn bench_with_mix(then: [Str]) -> Deck {
  var deck = stock_bench(["PICKUP 1:A1 1", "DRAW 2:A1 150", "DISPENSE 4:A1 150", "DROP"])
  perform(edit deck, ["PICKUP 1:B1 1", "DRAW 2:A2 50", "DISPENSE 4:A1 50"])
  perform(edit deck, then)
  deck
}

test "a mix that is marked as shared is protected like any reagent" {
  var deck = bench_with_mix(["SHARE 4:A1", "DRAW 4:A1 20", "DISPENSE 3:A1 20"])
  expect send(edit deck, "DRAW 4:A1 20") == "ERR shared tip=1 well=4:A1"
  expect send(edit deck, "WELL 4:A1") == """
    OK 3
    well 4:A1 shared volume=180 height=5.343 capacity=2241.334
    reagent enzyme 45
    reagent water 135
    """
  expect send(edit deck, "POOL 4:A1") == "ERR shared well=4:A1"
  expect send(edit deck, "SAMPLE 4:A1 bob 5") == "ERR shared well=4:A1"
  expect send(edit deck, "TOTALS").lines()[1] == "loaded 6020"
}

test "a mix can't be shared once a used tip has been back in it" {
  var deck = bench_with_mix(["DRAW 4:A1 20", "DISPENSE 3:A1 20", "DRAW 4:A1 20"])
  expect send(edit deck, "SHARE 4:A1") == "ERR shared well=4:A1"
}

test "a refused SHARE names the first well at fault, going down each column, and marks none" {
  var deck = bench_with_mix(["POOL 4:A2"])
  expect send(edit deck, "SHARE 4:A1-B2") == "ERR empty well=4:B1"
  expect role(edit deck, "4:A1") == "plain"
  expect send(edit deck, "SHARE 4:A2") == "ERR shared well=4:A2"
  expect send(edit deck, "SHARE 1:A1") == "ERR no_plate"
  expect send(edit deck, "SHARE 4:A13") == "ERR reach well=4:A13"
  expect send(edit deck, "SHARE 4:A1-Z99") == "ERR empty well=4:B1"
  expect send(edit deck, "SHARE 2:A1-B3") == "ERR reach well=2:B1"
}

test "a block is shared whole, and the wells beside it aren't" {
  var deck = stock_bench(["PICKUP 1:A1 3", "DRAW 2:A1 30", "DISPENSE 4:A1 10"])
  perform(edit deck, ["DISPENSE 4:A2 0.001", "DISPENSE 4:A3 10", "SHARE 4:A1-B2"])
  for well in ["4:A1", "4:B1", "4:A2", "4:B2"] { expect role(edit deck, well) == "shared" }
  for well in ["4:C1", "4:A3", "3:A1"] { expect role(edit deck, well) == "plain" }
}

test "a pool can't be shared even if it has only a reagent, nor a sample even if it's used up" {
  var deck = bench_with_mix(["POOL 4:A1"])
  expect send(edit deck, "SHARE 4:A1") == "ERR shared well=4:A1"
  expect send(edit deck, "SHARE 3:A1") == "ERR shared well=3:A1"
  perform(edit deck, ["DRAW 3:A1 20 AT 0"])
  expect send(edit deck, "SHARE 3:A1") == "ERR shared well=3:A1"
}

test "a mix that is used up can't be shared" {
  var deck = bench_with_mix(["DRAW 4:A1 200 AT 0"])
  expect send(edit deck, "SHARE 4:A1") == "ERR empty well=4:A1"
}

test "sharing a shared well changes nothing, even if it's empty" {
  var deck = stock_bench(["REAGENT 4:H1 water 30", "PICKUP 1:A1 1", "DRAW 4:H1 30 AT 0"])
  before = copy deck
  perform(edit deck, ["SHARE 4:H1", "SHARE 2:A1-A2"])
  expect deck == before
  perform(edit deck, ["DRAW 2:A1 20", "DISPENSE 4:H1 50"])
}

// ## Keeping a shared reagent pure

test "a tip can't take one reagent into another's stock, even as a trace" {
  var deck = stock_bench(["PICKUP 1:A1 1", "DRAW 2:A2 50"])
  expect send(edit deck, "DISPENSE 2:A1 50") == "ERR foreign tip=1 well=2:A1"
  expect send(edit deck, "DISPENSE 2:A1 51") == "ERR short tip=1 well=2:A1"
  perform(edit deck, ["BLOWOUT"])
  expect send(edit deck, "DRAW 2:A1 10") == "ERR foreign tip=1 well=2:A1"
  expect send(edit deck, "MIX 2:A1 10") == "ERR foreign tip=1 well=2:A1"
  expect listed(edit deck, "WELL 2:A1") == "reagent water 5000"
}

test "the first tip that brings a foreign reagent is named, unless it stays up" {
  var deck = stock_bench(["PICKUP 1:A1 3", "DRAW 2:A2 0,10,10"])
  expect send(edit deck, "DRAW 2:A1 10") == "ERR foreign tip=2 well=2:A1"
  expect send(edit deck, "TIPS").lines()[1..3].join(", ")
    == "tip 1 volume=0 capacity=200, tip 2 volume=10 capacity=200"
  expect send(edit deck, "DRAW 2:A1 10,0,10") == "ERR foreign tip=3 well=2:A1"
  perform(edit deck, ["DRAW 2:A1 10,0,0"])
}

test "each tip can go back to its own primer, but not on to the next" {
  var deck = stock_bench(["REAGENT 4:A1-B1 i701 50", "REAGENT 4:C1 i702 50", "PICKUP 1:A1 2"])
  perform(edit deck, ["DRAW 4:B1 5", "DRAW 4:B1 5"])
  expect send(edit deck, "DRAW 4:A1 5") == "ERR foreign tip=2 well=4:B1"
}

test "a shared mix takes more of what it has, and a stock takes a new reagent only by hand" {
  var deck = bench_with_mix(["SHARE 4:A1"])
  expect send(edit deck, "DRAW 2:A2 10") == "ERR foreign tip=1 well=2:A2"
  perform(edit deck, ["DROP", "PICKUP 1:C1 1", "DRAW 2:A1 20", "DISPENSE 4:A1 20"])
  expect send(edit deck, "DRAW 2:A1 20") == "ERR foreign tip=1 well=2:A1"
  perform(edit deck, ["REAGENT 2:A1 enzyme 1", "DRAW 2:A1 20"])
  perform(edit deck, ["REAGENT 2:A1 tris 1", "DRAW 2:A1 20"])
  expect send(edit deck, "DISPENSE 4:A1 20") == "ERR foreign tip=1 well=4:A1"
}

test "a shared well that has only touched a reagent takes a trace of it, but no more" {
  var deck = bench_with_mix(["REAGENT 2:A3 tris 100", "DROP", "PICKUP 1:C1 1", "DRAW 2:A3 10"])
  perform(edit deck, ["DRAW 4:A1 20", "SHARE 4:A1"])
  expect listed(edit deck, "WELL 4:A1")
    == "reagent enzyme 45, reagent tris trace, reagent water 135"
  expect send(edit deck, "DISPENSE 4:A1 30") == "ERR foreign tip=1 well=4:A1"
  perform(edit deck, ["BLOWOUT", "DRAW 4:A1 30", "DISPENSE 4:A1 30"])
}

test "a stock that is used up still takes no other reagent" {
  var deck = stock_bench(["REAGENT 4:H1 water 30", "PICKUP 1:A1 1", "DRAW 4:H1 30 AT 0"])
  perform(edit deck, ["DROP", "PICKUP 1:B1 1", "DRAW 2:A2 10"])
  expect send(edit deck, "DISPENSE 4:H1 10") == "ERR foreign tip=1 well=4:H1"
}

test "an old trace doesn't let a tip pour its reagent into a stock of another" {
  var deck = stock_bench(["REAGENT 4:A1 ethanol 100 BINDS", "PICKUP 1:A1 1"])
  perform(edit deck, ["DRAW 4:A1 100 AT 0", "DISPENSE 4:A1 100", "DRAW 4:A1 100 AT 0"])
  perform(edit deck, ["REAGENT 4:A1 water 100"])
  for line in ["DISPENSE 4:A1 100", "DISPENSE 4:A1 100 ABOVE", "MIX 4:A1 10", "DRAW 4:A1 10"] {
    expect (line, send(edit deck, line)) == (line, "ERR foreign tip=1 well=4:A1")
  }

  expect send(edit deck, "DISPENSE 4:A1 101") == "ERR short tip=1 well=4:A1"
  perform(edit deck, ["BLOWOUT", "DRAW 4:A1 10", "DISPENSE 4:A1 10"])
  expect listed(edit deck, "WELL 4:A1") == "reagent ethanol trace, reagent water 100"
}

test "the first tip that is foreign in either way is named" {
  (tris, enzyme) = each(("50,0", "0,10"), ("0,50", "10,0"))
  var deck = stock_bench(["REAGENT 2:A3 tris 50", "PICKUP 1:A1 2", "DRAW 2:A3 {tris} AT 0"])
  perform(edit deck, ["DRAW 2:A2 {enzyme}", "REAGENT 2:A3 water 100"])
  expect send(edit deck, "DISPENSE 2:A3 5") == "ERR foreign tip=1 well=2:A3"
  expect send(edit deck, "DISPENSE 2:A3 0,5") == "ERR foreign tip=2 well=2:A3"
}

test "a tip or a shared well holds a reagent that is diluted to a trace" {
  var deck = stock_bench(["REAGENT 2:A1 tris 0.001", "PICKUP 1:A1 1", "DRAW 2:A1 100"])
  perform(edit deck, ["DISPENSE 4:A1 50", "SHARE 4:A1", "DISPENSE 4:A1 50"])
  expect listed(edit deck, "WELL 4:A1") == "reagent tris trace, reagent water 100"
  perform(edit deck, ["DRAW 4:A1 100 AT 0", "REAGENT 4:A1 water 10"])
  expect send(edit deck, "DISPENSE 4:A1 50") == "ERR foreign tip=1 well=4:A1"
}

test "dry beads don't make a shared well hold the reagent that brought them" {
  var deck = cleanup_bench(["REAGENT 2:A4 ampure 30 BEADS", "MAGNET 2 ON"])
  perform(edit deck, ["PICKUP 1:A1 1", "DRAW 2:A4 30 AT 0"])
  expect listed(edit deck, "WELL 2:A4") == "beads 30, reagent ampure trace"
  perform(edit deck, ["REAGENT 2:A4 water 60"])
  expect send(edit deck, "DISPENSE 2:A4 30") == "ERR foreign tip=1 well=2:A4"
  perform(edit deck, ["BLOWOUT", "MAGNET 2 OFF", "DRAW 2:A4 20 AT 0"])
  expect listed(edit deck, "TIPS") == "beads 10, reagent ampure trace, reagent water 20"
}
