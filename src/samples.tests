// Keeping samples apart, and pooling them, from the caller's side.
import ./benches { cleanup_bench, column_bench }
import ./deck { Deck }
import ./driver { listed, perform, send }

// ## What the tips have touched

test "a tip that has touched a sample never enters a shared reagent, even when it's empty" {
  var deck = column_bench(["PICKUP 1:A1", "DRAW 2:A1 20", "DISPENSE 3:A1 10"])
  expect send(edit deck, "DISPENSE 2:A1 10") == "ERR shared tip=1 well=2:A1"
  perform(edit deck, ["DISPENSE 3:A1 10"])
  expect send(edit deck, "TIPS").lines()[1..4].join(", ")
    == "tip 1 volume=0 capacity=200, reagent water trace, sample dna-A1 trace"
  expect send(edit deck, "DRAW 2:A1 20") == "ERR shared tip=1 well=2:A1"
  perform(edit deck, ["DROP", "PICKUP 1:A2", "DRAW 2:A1 20"])
}

test "one used tip keeps the whole row out of a reagent, unless it stays up" {
  var deck = column_bench(["PICKUP 1:A1", "DRAW 3:A1 0,0,0,0,0,0,0,1"])
  expect send(edit deck, "DRAW 2:A1 20") == "ERR shared tip=8 well=2:A1"
  perform(edit deck, ["DRAW 2:A1 20,20,20,20,20,20,20,0"])
  expect listed(edit deck, "WELL 2:A1") == "reagent water 9860"
}

test "a tip can go back to its own sample, but not to another" {
  var deck = column_bench(["PICKUP 1:A1 2", "DRAW 3:A1 5", "DISPENSE 4:A1 5", "DRAW 3:A1 5"])
  expect send(edit deck, "DRAW 3:B1 5") == "ERR mixup tip=1 well=3:B1"
  expect send(edit deck, "DISPENSE 4:B1 5") == "ERR mixup tip=1 well=4:B1"
  expect send(edit deck, "DISPENSE 2:A2 5") == "ERR mixup tip=2 well=2:A2"
}

test "a sample is followed through a well that a used tip only drew from" {
  var deck = column_bench(["PICKUP 1:A1 1", "DRAW 2:A1 100", "DISPENSE 4:A1 100", "DRAW 3:A1 1"])
  perform(edit deck, ["DRAW 4:A1 1", "DROP", "PICKUP 1:B1 1", "DRAW 4:A1 1"])
  expect listed(edit deck, "WELL 4:A1") == "reagent water 98, sample dna-A1 trace"
  expect send(edit deck, "DRAW 2:A1 1") == "ERR shared tip=1 well=2:A1"
  expect send(edit deck, "DISPENSE 3:B1 1") == "ERR mixup tip=1 well=3:B1"
}

test "in a trough, the first tip picks up what the last one brings" {
  var deck = column_bench(["PICKUP 1:A1", "DRAW 2:A1 200", "DISPENSE 2:A2 200"])
  perform(edit deck, ["DRAW 3:A1 0,0,0,0,0,0,0,1", "DRAW 2:A2 1"])
  expect send(edit deck, "DRAW 2:A1 1,0,0,0,0,0,0,0") == "ERR shared tip=1 well=2:A1"
}

test "an emptied well is still a reagent's or a sample's" {
  var deck =
    column_bench(["REAGENT 4:A1 tris 5", "PICKUP 1:A1 1", "DRAW 4:A1 5 AT 0", "DRAW 3:A1 50 AT 0"])
  expect send(edit deck, "DISPENSE 4:A1 5") == "ERR shared tip=1 well=4:A1"
  expect send(edit deck, "SAMPLE 3:A1 bob 5") == "ERR mixup well=3:A1"
  expect send(edit deck, "REAGENT 3:A1 tris 5") == "ERR shared well=3:A1"
}

// ## Pooling

test "samples can be dispensed into a pool, and portions taken from it" {
  var deck = column_bench(["POOL 2:A2", "PICKUP 1:A1 2", "DRAW 3:A1 30,10", "DISPENSE 2:A2 30,10"])
  expect send(edit deck, "DRAW 3:A1 1") == "ERR mixup tip=1 well=3:A1"
  perform(edit deck, ["MIX 2:A2 1", "DRAW 2:A2 2 AT 0", "DISPENSE 4:A1 2"])
  expect listed(edit deck, "WELL 4:A1") == "sample dna-A1 1.5, sample dna-B1 0.5"
}

test "a pool takes a new sample only from a dispense, and a portion of it isn't a pool" {
  var deck = column_bench(["POOL 3:A1", "PICKUP 1:A1 1", "DRAW 3:B1 10"])
  expect send(edit deck, "DRAW 3:A1 1") == "ERR mixup tip=1 well=3:A1"
  expect send(edit deck, "MIX 3:A1 1") == "ERR mixup tip=1 well=3:A1"
  expect send(edit deck, "SAMPLE 3:A1 bob 1") == "ERR mixup well=3:A1"
  perform(edit deck, ["DISPENSE 3:A1 10", "DRAW 3:A1 5", "DISPENSE 4:A1 5", "DROP"])
  perform(edit deck, ["PICKUP 1:B1 1", "DRAW 3:B1 5"])
  expect send(edit deck, "DISPENSE 4:A1 5") == "ERR mixup tip=1 well=4:A1"
}

test "a pool's first sample can be loaded, but can't come on a tip that only draws" {
  var deck = column_bench(["POOL 4:A1-A2", "SAMPLE 4:A1 ann 5", "PICKUP 1:A1 1", "DRAW 2:A1 100"])
  perform(edit deck, ["DISPENSE 4:A2 100", "DRAW 3:A1 1"])
  expect send(edit deck, "DRAW 4:A2 1") == "ERR carryover well=4:A2"
  perform(edit deck, ["DISPENSE 4:A2 1"])
  expect listed(edit deck, "WELL 4:A2") == "reagent water 100, sample dna-A1 1"
  expect send(edit deck, "SAMPLE 4:A2 bob 5") == "ERR mixup well=4:A2"
}

test "a well can't be both a pool and a shared reagent" {
  var deck = column_bench(["POOL 2:A2", "REAGENT 2:A4 tris 5"])
  expect send(edit deck, "POOL 2:A3-A4") == "ERR shared well=2:A4"
  expect send(edit deck, "REAGENT 2:A2 tris 5") == "ERR shared well=2:A2"
}

test "a refused POOL marks nothing, and a pool can be marked again" {
  var deck = cleanup_bench(["REAGENT 4:C1 water 5"])
  expect send(edit deck, "POOL 4:B1-I1") == "ERR shared well=4:C1"
  expect send(edit deck, "POOL 4:D1-I1") == "ERR reach well=4:I1"
  perform(edit deck, ["REAGENT 4:B1-H1 water 5", "POOL 3:A1", "POOL 3:A1"])
}

// ## Carrying a sample over on a tip

// The column bench, with three pools: 4:A1 with dna-A1, 4:A2 with dna-B1, and 4:A3, which is empty.
// There's one new tip on the head.
fn bench_with_pools(then: [Str]) -> Deck {
  var deck =
    column_bench(["POOL 4:A1-A3", "PICKUP 1:A1 1", "DRAW 3:A1 40", "DISPENSE 4:A1 40", "DROP"])
  perform(edit deck, ["PICKUP 1:B1 1", "DRAW 3:B1 40", "DISPENSE 4:A2 40", "DROP", "PICKUP 1:C1 1"])
  perform(edit deck, then)
  deck
}

test "a tip that tops up one pool with water can't go on to another" {
  var deck = bench_with_pools(["DRAW 2:A1 30", "DISPENSE 4:A1 10"])
  expect send(edit deck, "DISPENSE 4:A2 10") == "ERR carryover well=4:A2"
  expect send(edit deck, "DISPENSE 4:A3 10") == "ERR carryover well=4:A3"
  perform(edit deck, ["DISPENSE 4:A1 10"])
}

test "the rest of a sample that went into a pool can't take the pool's other samples elsewhere" {
  var deck = bench_with_pools(["DRAW 3:C1 40", "DISPENSE 4:A1 10"])
  for well in ["4:A2", "4:A3", "4:A4"] {
    expect send(edit deck, "DISPENSE {well} 10") == "ERR carryover well={well}"
  }

  perform(edit deck, ["DISPENSE 4:A1 10"])
}

test "a trace is still carried over if it goes by way of a plain well" {
  var deck = bench_with_pools(["DRAW 2:A1 100", "DISPENSE 4:A1 10", "DISPENSE 4:A4 90", "DROP"])
  perform(edit deck, ["PICKUP 1:D1 1", "DRAW 4:A4 10"])
  expect send(edit deck, "DISPENSE 4:A2 10") == "ERR carryover well=4:A2"
}

test "a well that was emptied of one sample can't start a pool of others" {
  (emptied, volume) = each(("3:D1", 50), ("4:A1", 40))
  var deck = bench_with_pools(["DRAW {emptied} {volume} AT 0"])
  perform(edit deck, ["DROP", "POOL {emptied}", "PICKUP 1:D1 1", "DRAW 3:C1 10"])
  expect send(edit deck, "DISPENSE {emptied} 10") == "ERR carryover well={emptied}"
}

test "eight samples can be split between two pools" {
  var deck = column_bench(["POOL 2:A2-A3", "PICKUP 1:A1", "DRAW 3:A1 20", "DISPENSE 2:A2 10"])
  expect send(edit deck, "DISPENSE 2:A3 10,10,10,10,10,10,10,0") == "ERR carryover well=2:A3"
  perform(edit deck, ["DISPENSE 2:A3 10"])
}

test "a sample that is diluted to under a nanoliter can still be pooled" {
  var deck = bench_with_pools(["DRAW 2:A1 100", "DRAW 3:C1 0.001", "DISPENSE 4:A4 100", "DROP"])
  perform(edit deck, ["PICKUP 1:D1 1", "DRAW 4:A4 1", "DISPENSE 4:A1 1"])
  expect listed(edit deck, "WELL 4:A1") == "reagent water 1, sample dna-A1 40, sample dna-C1 trace"
}
