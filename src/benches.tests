// The decks that most tests start from. Each then runs the lines that it's given.
import ./deck { Deck }
import ./driver { deck_after, perform }

// Has tips in slot 1, water in 2:A1, eight samples in column 1 of slot 3, and an empty plate in 4.
pub fn column_bench(then: [Str]) -> Deck {
  var deck = deck_after([
    "PLACE 1 tips200",
    "PLACE 2 trough12",
    "PLACE 3 pcr96",
    "PLACE 4 flat96",
    "REAGENT 2:A1 water 10000",
    "SAMPLE 3:A1-H1 dna 50",
  ])
  perform(edit deck, then)
  deck
}

// Has tips in slot 1, water in 2:A1, enzyme in 2:A2, ann in 3:A1, and an empty plate in 4.
pub fn stock_bench(then: [Str]) -> Deck {
  var deck = deck_after([
    "PLACE 1 tips200",
    "PLACE 2 trough12",
    "PLACE 3 pcr96",
    "PLACE 4 deep96",
    "REAGENT 2:A1 water 5000",
    "REAGENT 2:A2 enzyme 1000",
    "SAMPLE 3:A1 ann 20",
  ])
  perform(edit deck, then)
  deck
}

// Has tips in slot 1, ampure, ethanol and water in 2:A1-A3, ann in 3:A1, and an empty plate in 4.
pub fn cleanup_bench(then: [Str]) -> Deck {
  var deck = deck_after([
    "PLACE 1 tips200",
    "PLACE 2 trough12",
    "PLACE 3 pcr96",
    "PLACE 4 pcr96",
    "REAGENT 2:A1 ampure 5000 BEADS",
    "REAGENT 2:A2 ethanol 5000 BINDS",
    "REAGENT 2:A3 water 5000",
    "SAMPLE 3:A1 ann 50 DNA 500",
  ])
  perform(edit deck, then)
  deck
}
