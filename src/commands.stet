// The requests that change the deck.
import ./deck { Deck }
import ./protocol { Command }

pub fn run(edit deck: Deck, command: Command) {
  match command {
    :place(slot, model) => deck.place(slot, model)
  }
}
