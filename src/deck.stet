// The whole robot, and the commands that change it.
import ./labware { Model, PlateModel, RackModel, SlotNumber }
import ./refusal { Reason }

pub type Slot = vacant | plate(PlateModel) | rack(RackModel)

pub type Deck { pub readonly slots: List<Slot> }
  claim @slots.size == labware.slot_count

pub fn Deck.new() -> Deck { Deck { slots: List.filled(labware.slot_count, Slot.vacant) } }

pub fn Deck.place(edit self, slot: SlotNumber, model: Model) {
  if @slots[slot - 1] is not :vacant { fail Reason.occupied }
  @slots[slot - 1] = match model {
    :plate(plate_model) => :plate(plate_model)
    :rack(rack_model) => :rack(rack_model)
  }
}
