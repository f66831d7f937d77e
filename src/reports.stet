// The requests that only read.
import ./deck { Deck }
import ./protocol { Query }

// Returns the reply, which is a count of lines and then those lines.
pub fn answer(deck: Deck, query: Query) -> Text {
  lines = match query {
    :deck => slot_lines(deck)
  }

  var reply = "OK {lines.size}"
  for line in lines { reply.add("\n{line}") }
  reply
}

fn slot_lines(deck: Deck) -> List<Text> {
  var lines = List<Text>()
  for index, slot in deck.slots {
    match slot {
      :vacant => {}
      :plate(model) => lines.push("slot {index + 1} {model.name}")
      :rack(model) => lines.push("slot {index + 1} {model.name}")
    }
  }

  lines
}
