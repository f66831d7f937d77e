// The terms of the claims about whole commands. They speak of what the caller wrote and of the deck
// before and after. They mustn't call the code that decides on a command or carries it out, or one
// slip would change both. They do rely on the labware's sizes and the formulas in shape.stet.
//
// Each subject has a part in rules/, and this file has the terms that several of them use.
part rules/step, rules/traces, rules/reagents, rules/samples, rules/carryover
part rules/magnet, rules/roles, rules/loading, rules/racks

import ./address { Address, Block, Position }
import ./deck { Deck, Slot }
import ./labware { PlateModel }
import ./liquid { Ingredient, Liquid, Measure }
import ./loading { Portion }
import ./plate { Plate }
import ./rack { Rack }
import ./solids { Solid }
import ./steps { Action, Step }
import ./tip { Tip }
import ./well { Role, Well }

// An index into a plate's wells, which go column by column, if the plate has that row and column.
pub spec fn well_index(model: PlateModel, row: Int, column: Int) -> Int {
  column * model.rows + row
}

pub spec fn is_well_at(model: PlateModel, index: Int, position: Position) -> Bool {
  position.row < model.rows and index == well_index(model, position.row, position.column)
}

pub spec fn is_in_block(model: PlateModel, index: Int, block: Block) -> Bool {
  any position: Position { block.has(position) and is_well_at(model, index, position) }
}

pub spec fn keeps_other_slots(slot: Int, before: Deck, after: Deck) -> Bool {
  every index, each in after.slots {
    if index != slot - 1 { identical(each, before.slots[index]) }
  }
}
