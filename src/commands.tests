import ./driver { deck_after, ingredients, perform, send }

// ## Laying out

test "a well reports its volume, its height and its ingredients" {
  var deck = deck_after(["PLACE 2 flat96", "REAGENT 2:H12 water 40", "REAGENT 2:H12 tris 10"])
  expect send(edit deck, "WELL 2:H12") == """
    OK 3
    well 2:H12 shared volume=50 height=1.506 capacity=358.378
    reagent tris 10
    reagent water 40
    """
  expect send(edit deck, "WELL 2:A1") == "OK 1\nwell 2:A1 plain volume=0 height=0 capacity=358.378"
}

test "each well of a block gets its own sample, or the same reagent" {
  var deck = deck_after([
    "PLACE 1 flat384",
    "SAMPLE 1:B2-C3 dna 5",
    "SAMPLE 1:A1 control 0.001",
    "REAGENT 1:O24-P24 water 7",
  ])
  expect ingredients(edit deck, "1:B2") == "sample dna-B2 5"
  expect ingredients(edit deck, "1:C3") == "sample dna-C3 5"
  expect ingredients(edit deck, "1:D2") == ""
  expect ingredients(edit deck, "1:A1") == "sample control 0.001"
  expect ingredients(edit deck, "1:P24") == "reagent water 7"
}

test "a well can be loaded to the brim, and not a nanoliter more" {
  var deck = deck_after(["PLACE 1 flat96", "REAGENT 1:B1 water 358.378"])
  expect send(edit deck, "REAGENT 1:A1-C1 water 0.001") == "ERR spill well=1:B1"
  expect send(edit deck, "SAMPLE 1:C1 dna 9223372036854775.807") == "ERR spill well=1:C1"
}

test "loading can't mix up samples, or put one with a shared reagent" {
  var deck = deck_after(["PLACE 1 pcr96", "SAMPLE 1:A1 ann 5", "REAGENT 1:B1 water 5"])
  expect send(edit deck, "SAMPLE 1:A1 bob 5") == "ERR mixup well=1:A1"
  expect send(edit deck, "SAMPLE 1:C1 ann 5") == "ERR duplicate well=1:C1"
  expect send(edit deck, "SAMPLE 1:B1 bob 5") == "ERR shared well=1:B1"
  expect send(edit deck, "REAGENT 1:A1 water 5") == "ERR shared well=1:A1"
}

test "a request that makes no sense is told why" {
  var deck = deck_after(["PLACE 1 pcr96", "PLACE 2 tips20"])
  for (line, reason) in [
    ("place 3 pcr96", "unknown"),
    ("PLACE 3", "syntax"),
    ("DECK 1", "syntax"),
    ("PLACE 0 pcr96", "slot"),
    ("PLACE 13 pcr96", "slot"),
    ("PLACE 3 teacup", "model"),
    ("PICKUP", "syntax"),
    ("PICKUP 2:A1 0", "count"),
    ("PICKUP 2:A1 9", "count"),
    ("PICKUP 1:A1", "no_rack"),
    ("PICKUP 2:A13", "reach tip=1 well=2:A13"),
    ("DROP", "no_tips"),
    ("WELL A1", "address"),
    ("WELL 1:", "address"),
    ("WELL 1:A0", "address"),
    ("WELL 1:é1", "address"),
    ("WELL 1:I1", "reach"),
    ("WELL 1:A13", "reach"),
    ("WELL 2:A1", "no_plate"),
    ("WELL 3:A1", "no_plate"),
    ("SAMPLE 1:B1-A1 dna 5", "address"),
    ("SAMPLE 1:A2-A1 dna 5", "address"),
    ("SAMPLE 1:A1-Z99 dna 5", "reach well=1:I1"),
    ("SAMPLE 1:A1 d=a 5", "name"),
    ("SAMPLE 1:A1-B1 {"x".repeat(46)} 5", "name"),
    ("SAMPLE 1:A1 dna 0", "volume"),
    ("SAMPLE 1:A1 dna -1", "volume"),
    ("SAMPLE 1:A1 dna 1.0001", "volume"),
    ("SAMPLE 1:A1 dna 99999999999999999999", "volume"),
  ] {
    expect send(edit deck, line) == "ERR {reason}"
  }
}

// ## Tips

test "a column of tips can be taken whole or in parts, and each tip only once" {
  var deck = deck_after(["PLACE 1 tips20", "PICKUP 1:A1", "DROP", "PICKUP 1:A2 2"])
  expect send(edit deck, "TIPS") == "OK 2\ntip 1 volume=0 capacity=20\ntip 2 volume=0 capacity=20"
  expect send(edit deck, "PICKUP 1:A3") == "ERR has_tips"
  perform(edit deck, ["DROP", "PICKUP 1:C2 6", "DROP"])
  expect send(edit deck, "PICKUP 1:H1 1") == "ERR used tip=1 well=1:H1"
  expect send(edit deck, "TIPS") == "OK 0"
  expect send(edit deck, "DECK") == "OK 1\nslot 1 tips20 tips=80"
}

test "if the eighth tip isn't there, the other seven stay in the rack" {
  var deck = deck_after(["PLACE 1 tips200", "PICKUP 1:H1 1", "DROP"])
  expect send(edit deck, "PICKUP 1:A1") == "ERR used tip=8 well=1:H1"
  expect send(edit deck, "PICKUP 1:B2") == "ERR reach tip=8 well=1:I2"
  expect send(edit deck, "DECK") == "OK 1\nslot 1 tips200 tips=95"
}
