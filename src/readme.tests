// The examples in README.md run as they're shown.
import ./deck { Deck }
import ./driver { perform, send, whole_reply }

const readme: [u8] = embed "../README.md"

// The indented blocks from this heading on, without their indentation.
fn blocks_under(heading: Str) -> List<Text> {
  text = readme.utf8_lossy()
  section = text.cut_text("## {heading}").1 else panic("README.md has no {heading}")
  blocks = section.split_text("\n\n").filter(block => block.starts_with("    "))
  blocks.map(block => block.replace("    ", ""))
}

fn replies_to(script: Str) -> List<Text> {
  var deck = Deck.new()
  script.lines().map(line => whole_reply(edit deck, line)).filter(reply => not reply.is_empty())
}

test "the first script in README.md gets the replies that it shows, and passes once it's mended" {
  [_, script, _, replies, ..] = blocks_under("Checking a script") else panic("it's too short")
  expect replies_to(script).join("\n") == replies
  mended = script.replace("DRAW 2:A1 30\nWELL", "DROP\nPICKUP 1:A2\nDRAW 2:A1 30\nWELL")
  expect replies_to(mended).all(reply => reply.starts_with("OK"))
}

test "the cleanup in README.md runs as written, and needs no mixing" {
  [script, report, ..] = blocks_under("A bead cleanup") else panic("it's too short")
  skips_mixes = each(false, true)
  var deck = Deck.new()
  for line in script.lines() {
    is_skipped = line.starts_with("#") or (skips_mixes and line.starts_with("MIX"))
    if not is_skipped { perform(edit deck, [line]) }
  }

  expect send(edit deck, "WELL 4:C1") == report
}
