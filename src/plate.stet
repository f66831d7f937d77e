// A plate or a trough, which is a grid of wells.
import ./address { Address, Block, Position }
import ./labware { PlateModel }
import ./liquid { Liquid, Measure }
import ./refusal { Refusal }
import ./rules
import ./solids { Pellet, Solid }
import ./well { Role, Well }

pub data Plate { model: PlateModel, wells: List<Well>, is_on_magnet: Bool = false }
  where wells.size == model.rows * model.columns

pub fn Plate.new(model: PlateModel) -> Plate {
  claim every measure: Measure { result.quantity(measure) == 0 }
  claim result.model == model and not result.is_on_magnet
  claim every each in result.wells {
    each.shape == labware.well_shape(model) and each.role is :plain and each.liquid.is_clean()
  }

  well = Well.new(labware.well_shape(model))
  Plate { model, wells: List.filled(model.rows * model.columns, well) }
}

// Where a well is in `wells`, or none if the plate doesn't go that far.
pub fn Plate.index_of(self, position: Position) -> Size? {
  if position.row >= @model.rows or position.column >= @model.columns { return none }
  position.column * @model.rows + position.row
}

// Returns the plate with the block's wells made pools or shared. A refusal names the first well at
// fault.
pub fn Plate.marked(self, block: Block, role: Role) -> Plate {
  proved require role is :pool | :shared

  claim if role is :shared {
    succeeds == every position: Position {
      if block.has(position) { rules.can_share_at(self, position) }
    }
  }

  claim if succeeds { rules.marks_wells(block, role, self, result) }
  claim if succeeds { rules.keeps_well_traces(@wells, result.wells) }
  claim if succeeds {
    result.model == @model and result.is_on_magnet == @is_on_magnet
  }

  claim if succeeds {
    every measure: Measure { result.quantity(measure) == @quantity(measure) }
  }

  var plate = copy self
  positions = block.positions()
  for done, position in positions {
    invariant if role is :shared {
      every named in positions[..done] { rules.can_share_at(self, named) }
    }

    invariant every at, each in plate.wells {
      is_named = any named in positions[..done] { rules.is_well_at(@model, at, named) }
      each.role == (if is_named { role } else { @wells[at].role })
        and identical(each.liquid, @wells[at].liquid)
    }

    address = Address { slot: block.slot, position }
    index = plate.index_of(position) else fail Refusal { reason: :reach, well: address }
    edit well = plate.wells[index]
    (if role is :pool { well.make_pool() } else { well.share() }) catch reason {
      fail Refusal { reason, well: address }
    }
  }

  plate
}

// What a draw would leave behind in this well of the plate.
pub fn Plate.pellet(self, well: Well) -> Pellet {
  claim every solid: Solid {
    solids.keeps(result, solid) == rules.is_in_pellet(self, well, solid)
  }

  if not @is_on_magnet { return :nothing }
  if well.liquid.is_dna_bound() { :beads_and_dna } else { :beads }
}

pub spec fn Plate.quantity(self, measure: Measure) -> Int {
  @wells.sum(well => well.liquid.quantity(measure))
}

// All that's in the wells, poured together.
pub fn Plate.contents(self) -> Liquid {
  claim every measure: Measure { result.quantity(measure) == @quantity(measure) }

  var contents = Liquid.empty()
  for index, well in @wells {
    invariant every measure: Measure {
      contents.quantity(measure) == @wells[..index].sum(each => each.liquid.quantity(measure))
    }

    contents.add(well.liquid)
  }

  contents
}

pub fn Plate.volume(self) -> Int {
  claim result == @quantity(:everything)

  @wells.sum(well => well.liquid.volume)
}
