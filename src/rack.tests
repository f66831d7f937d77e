// Taking tips from a rack and putting them back, from the caller's side.
import ./benches { cleanup_bench }
import ./deck { Deck }
import ./driver { deck_after, listed, perform, send }

// The lines of DECK that are about racks.
fn racks(edit deck: Deck) -> Text {
  send(edit deck, "DECK").lines().filter(line => line.contains(" tips=")).join(", ")
}

// ## Picking up

test "a column of tips can be taken whole or in parts, and each tip only once" {
  var deck = deck_after(["PLACE 1 tips20", "PICKUP 1:A1", "DROP", "PICKUP 1:A2 2"])
  expect send(edit deck, "TIPS") == "OK 2\ntip 1 volume=0 capacity=20\ntip 2 volume=0 capacity=20"
  expect send(edit deck, "PICKUP 1:A3") == "ERR has_tips"
  perform(edit deck, ["DROP", "PICKUP 1:C2 6", "DROP"])
  expect send(edit deck, "PICKUP 1:H1 1") == "ERR used tip=1 well=1:H1"
  expect send(edit deck, "TIPS") == "OK 0"
  expect send(edit deck, "DECK") == "OK 1\nslot 1 tips20 tips=80"
}

test "if the eighth tip isn't there, the other seven stay in the rack" {
  var deck = deck_after(["PLACE 1 tips200", "PICKUP 1:H1 1", "DROP"])
  expect send(edit deck, "PICKUP 1:A1") == "ERR used tip=8 well=1:H1"
  expect send(edit deck, "PICKUP 1:B2") == "ERR reach tip=8 well=1:I2"
  expect send(edit deck, "DECK") == "OK 1\nslot 1 tips200 tips=95"
}

// ## Where tips can be returned

test "tips can be returned again and again, until they're dropped" {
  var deck = cleanup_bench(["PICKUP 1:A1"])
  expect racks(edit deck) == "slot 1 tips200 tips=88"
  perform(edit deck, ["RETURN 1:A1"])
  expect racks(edit deck) == "slot 1 tips200 tips=96"
  expect send(edit deck, "TIPS") == "OK 0"
  perform(edit deck, ["PICKUP 1:A1", "RETURN 1:A1", "PICKUP 1:A1", "DROP"])
  expect send(edit deck, "PICKUP 1:A1") == "ERR used tip=1 well=1:A1"
}

test "tips can go in another rack of their model" {
  var deck =
    cleanup_bench(["PLACE 6 tips200", "PICKUP 6:A3", "DROP", "PICKUP 1:A1 3", "RETURN 6:F3"])
  expect racks(edit deck) == "slot 1 tips200 tips=93, slot 6 tips200 tips=91"
  expect send(edit deck, "PICKUP 6:E3 2") == "ERR used tip=1 well=6:E3"
  perform(edit deck, ["PICKUP 6:G3 2"])
  expect racks(edit deck) == "slot 1 tips200 tips=93, slot 6 tips200 tips=89"
}

test "new tips and returned ones can be picked up together" {
  var deck = cleanup_bench(["PICKUP 1:C1 3", "RETURN 1:C1", "PICKUP 1:A1"])
  expect send(edit deck, "TIPS").lines()[0] == "OK 8"
  expect racks(edit deck) == "slot 1 tips200 tips=88"
}

test "if one tip has no empty place, they all stay on the head" {
  var deck = cleanup_bench(["PICKUP 1:A1 3"])
  expect send(edit deck, "RETURN 1:B1") == "ERR filled tip=3 well=1:D1"
  expect send(edit deck, "TIPS").lines()[0] == "OK 3"
  expect racks(edit deck) == "slot 1 tips200 tips=93"
  perform(edit deck, ["DROP", "PICKUP 1:G1 2"])
  expect send(edit deck, "RETURN 1:H1") == "ERR reach tip=2 well=1:I1"
  expect send(edit deck, "RETURN 1:H2") == "ERR filled tip=1 well=1:H2"
  expect send(edit deck, "RETURN 1:A13") == "ERR reach tip=1 well=1:A13"
  expect send(edit deck, "RETURN 1:Z99") == "ERR reach tip=1 well=1:Z99"
  perform(edit deck, ["RETURN 1:B1"])
}

test "RETURN needs tips, then a rack, then one of their model" {
  var deck = cleanup_bench([])
  expect send(edit deck, "RETURN 3:A1") == "ERR no_tips"
  perform(edit deck, ["PLACE 6 {each("tips20", "tips1000")}", "PICKUP 1:A1"])
  for (line, reason) in [
    ("RETURN 3:A1", "no_rack"),
    ("RETURN 5:A1", "no_rack"),
    ("RETURN 6:A1", "size"),
    ("RETURN 6:A13", "size"),
  ] {
    expect (line, send(edit deck, line)) == (line, "ERR {reason}")
  }
}

test "a tip that is out when its rack is replaced has no place to go back to" {
  var deck = cleanup_bench(["PICKUP 1:A1 2", "DRAW 3:A1 10,0", "RETURN 1:A1"])
  perform(edit deck, ["PICKUP 1:B1 1", "DRAW 2:A2 5", "DISCARD 1"])
  expect send(edit deck, "RETURN 1:B1") == "ERR no_rack"
  perform(edit deck, ["PLACE 1 tips200"])
  expect send(edit deck, "RETURN 1:B1") == "ERR filled tip=1 well=1:B1"
  perform(edit deck, ["DROP"])
  expect listed(edit deck, "WASTE") == "dna ann 100, reagent ethanol 5, sample ann 10"
}

// ## What a returned tip keeps

test "a wash can be done with parked tips" {
  var deck = cleanup_bench(["PICKUP 1:A1 1", "DRAW 2:A1 50", "DISPENSE 3:A1 50", "MAGNET 3 ON"])
  perform(edit deck, ["DRAW 3:A1 90", "BLOWOUT", "RETURN 1:A1"])
  perform(edit deck, ["PICKUP 1:B1 1", "DRAW 2:A2 190", "DISPENSE 3:A1 190 ABOVE", "RETURN 1:B1"])
  perform(edit deck, ["PICKUP 1:A1 1", "DRAW 3:A1 196", "DROP"])
  expect listed(edit deck, "WELL 3:A1")
    == "beads 50, dna ann 500, reagent ampure 0.1, reagent ethanol 3.8, sample ann 0.1"
  perform(edit deck, ["PICKUP 1:B1 1", "DRAW 2:A2 190"])
  expect racks(edit deck) == "slot 1 tips200 tips=94"
}

test "a used tip is still refused after a stay in the rack, and its neighbors are still clean" {
  var deck = cleanup_bench(["SAMPLE 3:C2 bob 50", "POOL 3:C3", "PICKUP 1:C1 1", "DRAW 2:A2 20"])
  perform(edit deck, ["DISPENSE 3:A1 10", "RETURN 1:C1"])
  perform(edit deck, ["PICKUP 1:B1 1", "MIX 2:A1 10", "RETURN 1:B1", "PICKUP 1:A1 4"])
  expect send(edit deck, "DRAW 2:A2 10") == "ERR shared tip=3 well=2:A2"
  expect send(edit deck, "DRAW 2:A2 10,10,0,10") == "ERR foreign tip=2 well=2:A2"
  expect send(edit deck, "DRAW 3:A2 0,0,10,0") == "ERR mixup tip=3 well=3:C2"
  expect send(edit deck, "DISPENSE 3:A3 0,0,10,0") == "ERR carryover well=3:C3"
  perform(edit deck, ["DRAW 2:A2 10,0,0,10"])
}

test "a used tip leaves no trace for the next one in its place" {
  var deck =
    cleanup_bench(["PICKUP 1:A1 1", "DRAW 3:A1 10", "RETURN 1:A1", "PICKUP 1:A1 1", "DROP"])
  perform(edit deck, ["PICKUP 1:B1 1", "RETURN 1:A1", "PICKUP 1:A1 1"])
  expect send(edit deck, "TIPS") == "OK 1\ntip 1 volume=0 capacity=200"
}

test "tips come back in the same order, with their liquid, DNA and beads" {
  var deck = cleanup_bench(["PLACE 6 tips200", "PICKUP 6:A12", "DROP", "PICKUP 1:A1 3"])
  perform(edit deck, ["DRAW 3:A1 10,0,0", "DRAW 2:A1 0,20,0"])
  before = send(edit deck, "TIPS")
  perform(edit deck, ["RETURN 6:F12", "DISCARD 1", "PICKUP 6:F12 3"])
  expect send(edit deck, "TIPS") == before
  perform(edit deck, ["POOL 3:A2", "DISPENSE 3:A2 10,20,0"])
  expect listed(edit deck, "WELL 3:A2") == "dna ann 100, sample ann 10"
  expect listed(edit deck, "WELL 3:B2") == "beads 20, reagent ampure 20"
}

test "what returned tips hold is counted under tips, until their rack is discarded" {
  var deck = cleanup_bench(["PICKUP 1:A1 1", "DRAW 3:A1 10", "RETURN 1:A1"])
  perform(edit deck, ["PICKUP 1:G12 2", "MIX 2:A2 5,0", "DRAW 2:A1 0,20.001", "RETURN 1:G12"])
  perform(edit deck, ["PICKUP 1:A2 1", "DRAW 2:A2 3"])
  expect send(edit deck, "TIPS") == "OK 2\ntip 1 volume=3 capacity=200\nreagent ethanol 3"
  expect send(edit deck, "TOTALS") == "OK 4\nloaded 15050\nwells 15016.999\ntips 33.001\nwaste 0"
  perform(edit deck, ["DISCARD 1"])
  expect send(edit deck, "TOTALS") == "OK 4\nloaded 15050\nwells 15016.999\ntips 3\nwaste 30.001"
  expect listed(edit deck, "WASTE")
    == "beads 20.001, dna ann 100, reagent ampure 20.001, reagent ethanol trace, sample ann 10"
}

// ## A whole plate

// Runs the lines for each column in turn, with its number in place of a star.
fn for_each_column(edit deck: Deck, lines: [Str]) {
  for column in 1..=12 {
    for line in lines { perform(edit deck, [line.replace("*", "{column}")]) }
  }
}

test "96 samples can be cleaned up with 200 tips" {
  var deck = deck_after([
    "PLACE 2 trough12",
    "PLACE 3 pcr96",
    "PLACE 4 pcr96",
    "PLACE 5 tips200",  // These take off the supernatant and the washes.
    "PLACE 6 tips200",  // These add the ethanol.
    "PLACE 7 tips200",  // These elute.
    "REAGENT 2:A1 ampure 5000 BEADS",
    "REAGENT 2:A2-A3 ethanol 10000 BINDS",
    "REAGENT 2:A4 water 5000",
    "SAMPLE 3:A1-H12 lib 50 DNA 500",
  ])
  for_each_column(edit deck, ["PICKUP 5:A*", "DRAW 2:A1 50", "DISPENSE 3:A* 50", "RETURN 5:A*"])
  perform(edit deck, ["MAGNET 3 ON"])
  take_off = ["PICKUP 5:A*", "DRAW 3:A* 96", "BLOWOUT", "RETURN 5:A*"]
  for_each_column(edit deck, take_off)
  for lane in 2..=3 {
    perform(edit deck, ["PICKUP 6:A1"])
    for_each_column(edit deck, ["DRAW 2:A{lane} 96", "DISPENSE 3:A* 96 ABOVE"])
    perform(edit deck, ["RETURN 6:A1"])
    for_each_column(edit deck, take_off)
  }

  perform(edit deck, ["MAGNET 3 OFF"])
  for_each_column(edit deck, ["PICKUP 7:A*", "DRAW 2:A4 36", "DISPENSE 3:A* 36", "RETURN 7:A*"])
  perform(edit deck, ["MAGNET 3 ON", "PICKUP 7:A2"])
  expect send(edit deck, "DRAW 3:A1 30") == "ERR mixup tip=1 well=3:A1"
  perform(edit deck, ["RETURN 7:A2"])
  for_each_column(edit deck, ["PICKUP 7:A*", "DRAW 3:A* 30", "DISPENSE 4:A* 30", "DROP"])
  for column in 1..=12 {
    for row in "ABCDEFGH".chars {
      expect listed(edit deck, "WELL 4:{row}{column}").starts_with("dna lib-{row}{column} 375, ")
    }
  }
}
