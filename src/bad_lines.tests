// Requests that make no sense. main.tests has the lines that are too long or end badly.
import ./benches { cleanup_bench, column_bench }
import ./driver { deck_after, send }

test "a request that makes no sense is told why" {
  var deck = deck_after(["PLACE 1 pcr96", "PLACE 2 tips20"])
  for (line, reason) in [
    ("place 3 pcr96", "unknown"),
    ("PLACE 3", "syntax"),
    ("DECK 1", "syntax"),
    ("PLACE 0 pcr96", "slot"),
    ("PLACE 13 pcr96", "slot"),
    ("PLACE 3 teacup", "model"),
    ("POOL 1:H1-I1", "reach well=1:I1"),
    ("SHARE", "syntax"),
    ("SHARE 1:A1 1:B1", "syntax"),
    ("SHARE 13:A1", "slot"),
    ("SHARE 1:B1-A1", "address"),
    ("SHARE 3:A1", "no_plate"),
    ("PICKUP", "syntax"),
    ("PICKUP 2:A1 0", "count"),
    ("PICKUP 2:A1 9", "count"),
    ("PICKUP 1:A1", "no_rack"),
    ("PICKUP 2:A13", "reach tip=1 well=2:A13"),
    ("RETURN", "syntax"),
    ("RETURN 1:A1 8", "syntax"),
    ("RETURN 1:A1-H1", "address"),
    ("RETURN 13:A1", "slot"),
    ("MAGNET 13 ON", "slot"),
    ("DISCARD 3", "vacant"),
    ("BLOWOUT", "no_tips"),
    ("DROP", "no_tips"),
    ("DRAW 1:A1 5", "no_tips"),
    ("DRAW 2:A1 5", "no_plate"),
    ("DRAW 1:A1 5 AT", "syntax"),
    ("DRAW 1:A1 5 AT -1", "height"),
    ("DRAW 1:A1 5 AT 1000.001", "height"),
    ("DRAW 1:A1 0", "volume"),
    ("DRAW 1:A1 5,,5", "volume"),
    ("DRAW 1:A1 5,-5", "volume"),
    ("DISPENSE 1:A1 5 AT 1", "syntax"),
    ("WELL A1", "address"),
    ("WELL 1:", "address"),
    ("WELL 1:A0", "address"),
    ("WELL 1:é1", "address"),
    ("WELL 1:I1", "reach"),
    ("WELL 1:A13", "reach"),
    ("WELL 2:A1", "no_plate"),
    ("WELL 3:A1", "no_plate"),
    ("SAMPLE 1:B1-A1 dna 5", "address"),
    ("SAMPLE 1:A2-A1 dna 5", "address"),
    ("SAMPLE 1:A1-Z99 dna 5", "reach well=1:I1"),
    ("SAMPLE 1:A1 d=a 5", "name"),
    ("SAMPLE 1:A1-B1 {"x".repeat(46)} 5", "name"),
    ("SAMPLE 1:A1 dna 0", "volume"),
    ("SAMPLE 1:A1 dna -1", "volume"),
    ("SAMPLE 1:A1 dna 1.0001", "volume"),
    ("SAMPLE 1:A1 dna 99999999999999999999", "volume"),
  ] {
    expect (line, send(edit deck, line)) == (line, "ERR {reason}")
  }
}

test "a line with several bad words gets the refusal that ranks first" {
  var deck = cleanup_bench([])
  for (line, reason) in [
    ("SAMPLE 13:A1 a=b 0 BEADS", "syntax"),
    ("SAMPLE 13:A1 a=b 0 DNA 0", "slot"),
    ("SAMPLE 4:A1 a=b 0 DNA 0", "name"),
    ("SAMPLE 4:A1 a 0 DNA 0", "volume"),
    ("DRAW 13:a1 0 AT x", "height"),
    ("DRAW 13:a1 0", "address"),
  ] {
    expect (line, send(edit deck, line)) == (line, "ERR {reason}")
  }
}

test "a mass is 0.001 to 1000000, with up to three decimals" {
  var deck = cleanup_bench([])
  mass = each("0", "1000000.001", "-1", "0.0001", "1.0005", "much", "99999999999999999999")
  expect send(edit deck, "SAMPLE 4:C1 cy 10 DNA {mass}") == "ERR mass"
}

test "a word that doesn't belong after the arguments is refused" {
  var deck = cleanup_bench(["PICKUP 1:A1 1", "DRAW 2:A3 20"])
  for line in [
    "DRAW 2:A3 10 ABOVE",
    "MIX 2:A3 10 ABOVE",
    "DISPENSE 4:A1 10 above",
    "DISPENSE 4:A1 10 ABOVE 1",
    "DISPENSE 4:A1 10 ABOVE ABOVE",
    "SAMPLE 4:C1 cy 10 DNA",
    "SAMPLE 4:C1 cy 10 DNA 5 5",
    "SAMPLE 4:C1 cy 10 RNA 5",
    "SAMPLE 4:C1 cy 10 BEADS",
    "SAMPLE 4:C1 cy 10 BINDS",
    "REAGENT 2:A5 salt 10 DNA 5",
    "REAGENT 2:A5 salt 10 BINDS BEADS",
    "MAGNET 3",
    "MAGNET 3 on",
    "MAGNET 3 ON OFF",
  ] {
    expect (line, send(edit deck, line)) == (line, "ERR syntax")
  }

  expect send(edit deck, "DISPENSE 4:A1 ABOVE") == "ERR volume"
}

// `send` fails the test if a refusal changes the deck.
test "any arguments get a reply, and none makes a request panic" (text: Text, number: Int) {
  var deck = column_bench(["PICKUP 1:A1 2", "DRAW 2:A1 20"])
  for word in [text, "{number}", "{number}.5"] {
    for line in [
      "PLACE {word} pcr96",
      "WELL 3:A{word}",
      "POOL 4:A1-{word}",
      "SHARE 2:A1-{word}",
      "SAMPLE 4:A1-B1 {word} 1",
      "SAMPLE 4:C1 cy 1 DNA {word}",
      "REAGENT 2:A1 water {word}",
      "MAGNET {word} ON",
      "PICKUP 1:A2 {word}",
      "RETURN 1:B{word}",
      "DRAW {word} 1",
      "MIX 2:A1 1 AT {word}",
      "DISPENSE 4:A2 1,{word}",
    ] {
      expect send(edit deck, line).words().first() is some("OK" | "ERR")
    }
  }
}
