// The examples in README.md run as they're shown.
import ./deck { Deck }
import ./driver { perform, send }

const readme: [u8] = embed "../README.md"

test "the cleanup in README.md runs as written, and needs no mixing" {
  section = readme.utf8_lossy().cut_text("## A bead cleanup").1 else panic("it has no cleanup")
  [_, script, _, report, ..] = section.split_text("\n\n").list() else panic("it's too short")
  skips_mixes = each(false, true)
  var deck = Deck.new()
  for line in script.lines() {
    is_skipped = line.trim().starts_with("#") or (skips_mixes and line.trim().starts_with("MIX"))
    if not is_skipped { perform(edit deck, [line]) }
  }

  expect send(edit deck, "WELL 4:C1") == report.replace("    ", "")
}
