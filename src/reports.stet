// The requests that only read.
import ./address { Address }
import ./deck { Deck }
import ./liquid { Liquid }
import ./protocol { Query }
import ./tip
import ./units { format_thousandths }

const memory_per_line = 256  // In bytes, for the line itself and its copy in the reply.

// Returns the reply, which is a count of lines and then those lines.
pub fn answer(deck: Deck, query: Query) -> Text {
  lines = match query {
    :deck => slot_lines(deck)
    :well(address) => well_lines(deck, address)
    :tips => tip_lines(deck)
    :waste => waste_lines(deck)
    :totals => total_lines(deck)
  }

  var reply = "OK {lines.size}"
  for line in lines { reply.add("\n{line}") }
  reply
}

// An upper bound on the memory for a reply's lists of ingredients and solids.
pub fn memory_for(deck: Deck, query: Query) -> Int {
  lists = match query {
    :deck | :totals => 0
    :well(_) | :waste => 1
    :tips => tip.tips_per_head
  }

  lines = deck.loaded.ingredients.value.size + deck.loaded.solids.masses.value.size
  lists * lines * memory_per_line
}

fn slot_lines(deck: Deck) -> List<Text> {
  var lines = List<Text>()
  for index, slot in deck.slots {
    match slot {
      :vacant => {}
      :plate(plate) if plate.is_on_magnet =>
        lines.push("slot {index + 1} {plate.model.name} magnet")
      :plate(plate) => lines.push("slot {index + 1} {plate.model.name}")
      :rack(rack) => lines.push("slot {index + 1} {rack.model.name} tips={rack.tips_left()}")
    }
  }

  lines
}

fn well_lines(deck: Deck, address: Address) -> List<Text> {
  well = deck.well(address)
  volume = format_thousandths(well.liquid.volume)
  height = format_thousandths(well.height())
  capacity = format_thousandths(well.shape.capacity())
  heading = "well {address} {well.role.name} volume={volume} height={height} capacity={capacity}"
  [heading] + ingredient_lines(well.liquid)
}

fn tip_lines(deck: Deck) -> List<Text> {
  var lines = List<Text>()
  for index, tip in deck.tips {
    volume = format_thousandths(tip.liquid.volume)
    capacity = format_thousandths(tip.model.tip_capacity)
    lines.push("tip {index + 1} volume={volume} capacity={capacity}")
    lines.append(ingredient_lines(tip.liquid))
  }

  lines
}

fn waste_lines(deck: Deck) -> List<Text> {
  ["waste volume={format_thousandths(deck.waste.volume)}"] + ingredient_lines(deck.waste)
}

fn total_lines(deck: Deck) -> List<Text> {
  totals = deck.totals()
  [
    "loaded {format_thousandths(totals.loaded)}",
    "wells {format_thousandths(totals.wells)}",
    "tips {format_thousandths(totals.tips)}",
    "waste {format_thousandths(totals.waste)}",
  ]
}

// These are sorted, so that a report doesn't depend on the order in which things were added.
fn ingredient_lines(liquid: Liquid) -> List<Text> {
  var lines = liquid.ingredients.value.map(ingredient => {
    amount = liquid.amount(ingredient)
    quantity: Text = if amount == 0 { "trace" } else { format_thousandths(amount) }
    "{ingredient} {quantity}"
  })

  for solid, mass in liquid.solids.masses.value { lines.push("{solid} {format_thousandths(mass)}") }

  lines.sort()
  lines
}
