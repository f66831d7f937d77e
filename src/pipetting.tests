// Drawing, dispensing and mixing, from the caller's side.
import ./benches { cleanup_bench, column_bench, stock_bench }
import ./driver { listed, perform, send }

// ## Drawing and dispensing

test "eight tips draw from one trough, and each dispenses into its own well" {
  var deck = column_bench(["PICKUP 1:A1", "DRAW 2:A1 100", "DISPENSE 3:A1 30.5"])
  expect listed(edit deck, "WELL 2:A1") == "reagent water 9200"
  expect listed(edit deck, "WELL 3:A1") == "reagent water 30.5, sample dna-A1 50"
  expect listed(edit deck, "WELL 3:H1") == "reagent water 30.5, sample dna-H1 50"
  expect send(edit deck, "TIPS").lines()[1] == "tip 1 volume=69.5 capacity=200"
}

test "on a 384-well plate the tips reach every other row" {
  var deck = column_bench(["PLACE 5 flat384", "PICKUP 1:A1", "DRAW 3:A1 10", "DISPENSE 5:B24 4"])
  expect listed(edit deck, "WELL 5:B24") == "sample dna-A1 4"
  expect listed(edit deck, "WELL 5:C24") == ""
  expect listed(edit deck, "WELL 5:P24") == "sample dna-H1 4"
  expect send(edit deck, "DISPENSE 5:C1 4") == "ERR reach tip=8 well=5:Q1"
}

test "each tip can have its own volume, and one with 0 stays up, even past the plate's edge" {
  var deck = column_bench(["PICKUP 1:A1 3", "DRAW 3:A1 5,6,7", "DISPENSE 4:G1 0,6,0"])
  expect listed(edit deck, "WELL 4:G1") == ""
  expect listed(edit deck, "WELL 4:H1") == "sample dna-B1 6"
  expect send(edit deck, "DISPENSE 4:A2 1,1") == "ERR mismatch"
  expect send(edit deck, "DISPENSE 4:A2 1,1,1,1") == "ERR mismatch"
}

test "a step with every tip up changes nothing" {
  var deck = column_bench(["PICKUP 1:A1 2", "DRAW 3:A1 5"])
  before = copy deck
  perform(edit deck, ["DRAW 2:A1 0,0", "DISPENSE 3:B1 0,0", "MIX 4:Z99 0,0 AT 1000"])
  expect deck == before
}

test "a tip beyond row Z has no address, and is off the edge" {
  var deck = column_bench(["PICKUP 1:A1 2"])
  expect send(edit deck, "DRAW 3:Z1 0,5") == "ERR reach tip=2"
}

test "a draw is refused if the liquid would fall below the tip" {
  // In this well, 16.592 µL reach the usual height of 0.5 mm, and 66.367 µL reach 2 mm.
  var deck = column_bench(["REAGENT 4:A1 tris 100", "PICKUP 1:A1 1"])
  expect send(edit deck, "DRAW 4:A1 33.634 AT 2") == "ERR air tip=1 well=4:A1"
  perform(edit deck, ["DRAW 4:A1 33.633 AT 2"])
  expect send(edit deck, "DRAW 4:A1 49.776") == "ERR air tip=1 well=4:A1"
  perform(edit deck, ["DRAW 4:A1 49.775"])
  expect send(edit deck, "DRAW 4:A1 16.593 AT 0") == "ERR air tip=1 well=4:A1"
  perform(edit deck, ["DRAW 4:A1 16.592 AT 0"])
  expect listed(edit deck, "WELL 4:A1") == "reagent tris trace"
  expect send(edit deck, "DRAW 2:A1 1 AT 1000") == "ERR air tip=1 well=2:A1"
}

test "a tip takes no more than fits, and gives no more than it holds" {
  var deck = column_bench(["PICKUP 1:A1", "DRAW 2:A1 150", "DRAW 2:A1 50"])
  expect send(edit deck, "DRAW 2:A1 0.001") == "ERR overfill tip=1 well=2:A1"
  expect send(edit deck, "DRAW 2:A1 9223372036854775.807") == "ERR overfill tip=1 well=2:A1"
  expect send(edit deck, "DISPENSE 4:A1 200.001") == "ERR short tip=1 well=4:A1"
}

test "if the eighth tip can't draw or dispense, none does" {
  var deck = column_bench(["REAGENT 2:A2 tris 700", "REAGENT 4:H1 tris 300", "PICKUP 1:A1"])
  expect send(edit deck, "DRAW 2:A2 90") == "ERR air tip=8 well=2:A2"
  expect listed(edit deck, "WELL 2:A2") == "reagent tris 700"
  perform(edit deck, ["DRAW 2:A1 100"])
  expect send(edit deck, "DISPENSE 4:A1 100") == "ERR spill tip=8 well=4:H1"
  expect listed(edit deck, "WELL 4:A1") == ""
}

test "what eight tips dispense into one trough adds up" {
  var deck = column_bench(["REAGENT 2:A1 water 5000", "PICKUP 1:A1", "DRAW 2:A1 100"])
  perform(edit deck, ["REAGENT 2:A1 water 200"])
  expect send(edit deck, "DISPENSE 2:A1 100") == "ERR spill tip=8 well=2:A1"
}

// ## Dispensing from above

test "one tip serves two samples from above, and is refused as if it went in" {
  var deck = cleanup_bench(["SAMPLE 3:A2 bob 50", "PICKUP 1:A1 1", "DRAW 2:A2 200"])
  perform(edit deck, ["DISPENSE 3:A1 100 ABOVE", "DISPENSE 3:A2 100 ABOVE"])
  expect listed(edit deck, "TIPS") == "reagent ethanol trace"
  perform(edit deck, ["DRAW 2:A2 100"])
  expect send(edit deck, "DISPENSE 3:A1 56 ABOVE") == "ERR spill tip=1 well=3:A1"
  expect send(edit deck, "DISPENSE 2:A3 10 ABOVE") == "ERR foreign tip=1 well=2:A3"
  perform(edit deck, ["DRAW 3:A1 10"])
  expect send(edit deck, "DISPENSE 2:A2 10 ABOVE") == "ERR shared tip=1 well=2:A2"
  expect send(edit deck, "DISPENSE 3:A2 10 ABOVE") == "ERR mixup tip=1 well=3:A2"
}

test "two tips over one pool gain nothing from each other" {
  var deck =
    cleanup_bench(["SAMPLE 3:B1 bob 50 DNA 100", "POOL 2:A4", "PICKUP 1:A1 2", "DRAW 3:A1 20"])
  perform(edit deck, ["DISPENSE 2:A4 10 ABOVE", "DISPENSE 4:A1 10"])
  expect listed(edit deck, "WELL 2:A4") == "dna ann 100, dna bob 20, sample ann 10, sample bob 10"
  expect listed(edit deck, "WELL 4:B1") == "dna bob 20, sample bob 10"
}

test "a tip's traces still get into a well from above, so they can't be carried over that way" {
  var deck = cleanup_bench(["POOL 4:A2", "PICKUP 1:A1 1", "DRAW 2:A3 30", "DISPENSE 3:A1 10"])
  expect send(edit deck, "DISPENSE 4:A2 10 ABOVE") == "ERR carryover well=4:A2"
  perform(edit deck, ["DISPENSE 4:A1 10 ABOVE"])
  expect listed(edit deck, "WELL 4:A1") == "reagent water 10, sample ann trace"
}

// ## Mixing

test "mixing with an empty tip leaves the well as it was, and the tip used" {
  var deck =
    column_bench(["PICKUP 1:A1", "DRAW 2:A1 33.333", "DISPENSE 3:A1 33.333", "MIX 3:A1 71"])
  expect listed(edit deck, "WELL 3:C1") == "reagent water 33.333, sample dna-C1 50"
  perform(edit deck, ["DROP", "PICKUP 1:A2", "MIX 3:A1 20"])
  expect send(edit deck, "MIX 2:A1 20") == "ERR shared tip=1 well=2:A1"
}

test "mixing blends in what the tip already holds" {
  var deck = column_bench(["PICKUP 1:A1", "DRAW 2:A1 20", "MIX 3:A1 20"])
  expect listed(edit deck, "WELL 3:A1") == "reagent water 10, sample dna-A1 40"
  expect send(edit deck, "MIX 3:A1 181") == "ERR overfill tip=1 well=3:A1"
}

test "a mix needs enough liquid for all the tips at once" {
  var deck = column_bench(["REAGENT 2:A2 tris 700", "PICKUP 1:A1"])
  expect send(edit deck, "MIX 2:A2 90") == "ERR air tip=8 well=2:A2"
  expect send(edit deck, "MIX 3:A1 40 AT 6") == "ERR air tip=1 well=3:A1"
  perform(edit deck, ["MIX 3:A1 40 AT 5"])
}

// ## Which refusal wins

test "a step with several faults gets the refusal that ranks first" {
  var deck = cleanup_bench([])
  expect send(edit deck, "DRAW 5:A1 5") == "ERR no_plate"
  expect send(edit deck, "DRAW 3:A13 5,5") == "ERR no_tips"
  perform(edit deck, ["PICKUP 1:A1 2"])
  expect send(edit deck, "DRAW 3:A13 5,5,5") == "ERR mismatch"
  expect send(edit deck, "DRAW 3:H1 201,1") == "ERR reach tip=2 well=3:I1"
  expect send(edit deck, "DRAW 3:A1 201") == "ERR overfill tip=1 well=3:A1"
  expect send(edit deck, "DRAW 3:A1 50,201") == "ERR air tip=1 well=3:A1"
  perform(edit deck, ["SAMPLE 3:B1 bob 50", "DRAW 3:A1 10"])
  expect send(edit deck, "DRAW 2:A3 201") == "ERR shared tip=1 well=2:A3"
  expect send(edit deck, "DISPENSE 2:A4 11") == "ERR mixup tip=2 well=2:A4"
}

test "any other refusal outranks a foreign reagent, even if a later tip is its cause" {
  var deck = stock_bench(["SAMPLE 3:B1 bob 20", "PICKUP 1:A1 2"])
  perform(edit deck, ["DRAW 2:A2 10,0", "DRAW 3:A1 0,5"])
  expect send(edit deck, "DRAW 2:A1 10") == "ERR shared tip=2 well=2:A1"

  // The first tip has enzyme, and is over water in each of these steps.
  perform(edit deck, ["REAGENT 3:A2-A4 water 50", "SAMPLE 3:B3 cat 20"])
  perform(edit deck, ["DISPENSE 3:A4 0,5"])
  for (line, refusal) in [
    ("DRAW 3:A4 1", "foreign tip=1 well=3:A4"),
    ("DRAW 3:A4 1,6", "air tip=2 well=3:B4"),
    ("MIX 3:A4 1,201", "overfill tip=2 well=3:B4"),
    ("DISPENSE 3:A4 1", "short tip=2 well=3:B4"),
    ("DRAW 3:A3 1", "mixup tip=2 well=3:B3"),
  ] {
    expect send(edit deck, line) == "ERR {refusal}"
  }
}

test "a later tip's spill or carryover outranks a foreign reagent too" {
  var deck = stock_bench(["REAGENT 3:A2-A3 water 50", "REAGENT 3:B2 water 205", "POOL 3:B3"])
  perform(edit deck, ["SAMPLE 3:B1 bob 20", "PICKUP 1:A1 2", "DRAW 2:A2 10,0", "DRAW 2:A1 0,10"])
  expect send(edit deck, "DISPENSE 3:A2 5") == "ERR spill tip=2 well=3:B2"
  perform(edit deck, ["DISPENSE 3:A1 0,5"])
  expect send(edit deck, "DISPENSE 3:A3 5") == "ERR carryover well=3:B3"
}
