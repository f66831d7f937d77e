// Runs requests on a deck with no server, for the other tests.
import ./commands
import ./deck { Deck }
import ./protocol
import ./refusal { Reason, Refusal }
import ./reports

// Returns the reply, without a refusal's message.
pub fn send(edit deck: Deck, line: Str) -> Text { whole_reply(edit deck, line).cut_text(" - ").0 }

// Unlike the server, this works on the deck itself and not on a draft, so it also checks that a
// refused request leaves the deck alone.
pub fn whole_reply(edit deck: Deck, line: Str) -> Text {
  before = copy deck
  respond(edit deck, line) catch failure {
    expect deck == before
    refusal = match failure {
      Reason(reason) => Refusal { reason }
      Refusal(located) => located
    }

    refusal.line()
  }
}

fn respond(edit deck: Deck, line: Str) -> Text {
  match protocol.parse(line) else return "" {
    :query(query) => reports.answer(deck, query)
    :command(command) => {
      commands.run(edit deck, command)
      "OK"
    }
  }
}

// Every line has to be accepted.
pub fn perform(edit deck: Deck, lines: [Str]) {
  for line in lines { expect "{line}: {send(edit deck, line)}" == "{line}: OK" }
}

pub fn deck_after(lines: [Str]) -> Deck {
  var deck = Deck.new()
  perform(edit deck, lines)
  deck
}

// What a report on a well, the tips or the waste lists under its first heading.
pub fn listed(edit deck: Deck, request: Str) -> Text {
  send(edit deck, request).lines()[2..].join(", ")
}

// Whether a well's report calls it plain, shared or a pool.
pub fn role(edit deck: Deck, well: Str) -> Text {
  send(edit deck, "WELL {well}").lines()[1].words().list()[2]
}
