// The requests that change the deck.
import ./address { Address, Block, Position }
import ./deck { Deck }
import ./liquid { Ingredient, Nanoliters }
import ./loading { Portion }
import ./protocol { Command }
import ./refusal { Reason }
import ./rules
import ./solids { Mass }
import ./steps { Step, Volumes }

pub fn run(edit deck: Deck, command: Command) {
  // Deck's own claims wouldn't stop this from calling the wrong method, or replacing the deck.
  claim if fails { identical(deck, old deck) }
  claim if command is :pipette(step) { succeeds == rules.is_safe(step, old deck) }
  claim if succeeds and command is :pipette(step) { rules.obeys_step_rules(step, old deck, deck) }
  claim if command is not :pipette(_) {
    rules.adds_to_no_sample(old deck, deck) and rules.keeps_samples_apart(old deck, deck)
  }

  claim if succeeds {
    if command is :make_pools(block) {
      rules.marks_block(block, :pool, old deck, deck)
    } else {
      rules.marks_no_well(:pool, old deck, deck)
    }
  }

  claim if command is :share(block) {
    succeeds == rules.can_share(block, old deck)
      and identical(deck.tips, old deck.tips)
      and identical(deck.waste, old deck.waste)
  }

  // Only REAGENT and SHARE make a well shared, and only the wells that they name.
  claim if succeeds {
    match command {
      :share(block) => rules.marks_block(block, :shared, old deck, deck)
      :load(block, ingredient, _, _) if ingredient.kind is :reagent =>
        rules.shares_block(block, old deck, deck)
      else => rules.marks_no_well(:shared, old deck, deck)
    }
  }

  claim match command {
    :set_magnet(slot, is_on) => succeeds == ((old deck).slots[slot - 1] is :plate(_))
      and (if succeeds { rules.sets_magnet(slot, is_on, old deck, deck) })
    :discard(_) | :reset => true
    else => rules.keeps_magnets(old deck, deck)
  }

  // Bound DNA stays bound until something is added, or is drawn with the magnet off.
  claim match command {
    :load(_, _, _, _) => true
    :pipette(step) if not rules.draws_on_magnet(step, old deck) => true
    else => rules.keeps_dna_bound(old deck, deck)
  }

  claim match command {
    :pick_up(first, count) => succeeds == rules.can_take_tips(first, count, old deck)
      and (if succeeds { rules.takes_tips(first, count, old deck, deck) })
    :return_tips(first) => succeeds == rules.can_return_tips(first, old deck)
      and (if succeeds { rules.returns_tips(first, old deck, deck) })
      and rules.tips_on(deck) == rules.tips_on(old deck)
    :discard(_) | :reset => true
    else => rules.keeps_racks(old deck, deck)
  }

  claim if command is not :load(_, _, _, _) | :reset { identical(deck.loaded, old deck.loaded) }

  // No command swaps a used tip or well for a clean one.
  claim rules.keeps_tip_traces(old deck.tips, deck.tips)
    or (command is :drop_tips | :return_tips(_) | :reset and deck.tips.is_empty())
  claim if succeeds {
    match command {
      :discard(slot) =>
        deck.slots[slot - 1] is :vacant and rules.keeps_other_slots(slot, old deck, deck)
      :reset => every slot in deck.slots { slot is :vacant }
      else => rules.keeps_plates(old deck, deck)
    }
  }

  match command {
    :place(slot, model) => deck.place(slot, model)
    :discard(slot) => deck.discard(slot)
    :load(wells, ingredient, volume, dna) =>
      deck.load(wells.slot, portions(wells, ingredient, volume, dna))
    :make_pools(wells) => deck.make_pools(wells)
    :share(wells) => deck.share(wells)
    :set_magnet(slot, is_on) => deck.set_magnet(slot, is_on)
    :pick_up(first, count) => deck.pick_up(first, count)
    :return_tips(first) => deck.return_tips(first)
    :blow_out => deck.blow_out()
    :drop_tips => deck.drop_tips()
    :pipette(step) => deck.pipette(step)
    :reset => deck = Deck.new()
  }
}

// The others are allowed even when memory is short, so that a caller can free some.
pub fn may_grow_deck(command: Command) -> Bool {
  match command {
    :place(_, _) | :load(_, _, _, _) | :pipette(_) => true
    :discard(_)
      | :make_pools(_)
      | :share(_)
      | :set_magnet(_, _)
      | :pick_up(_, _)
      | :return_tips(_)
      | :blow_out
      | :drop_tips
      | :reset => false
  }
}

// A reagent is the same throughout a block, but each well has its own sample, such as dna-A1.
fn portions(wells: Block, ingredient: Ingredient, volume: Nanoliters, dna: Mass) -> List<Portion> {
  claim if succeeds {
    every portion in result {
      wells.has(portion.position) and portion.ingredient.kind == ingredient.kind
    }
  }

  claim if succeeds {
    every position: Position {
      if wells.has(position) {
        any portion in result { portion.position == position }
      }
    }
  }

  wells.positions().map(position => {
    if ingredient.kind is :reagent or wells.first == wells.last {
      return Portion { position, ingredient, volume, dna }
    }

    sample = Ingredient.new(:sample, "{ingredient.name.value}-{position}") else fail Reason.name
    Portion { position, ingredient: sample, volume, dna }
  })
}

// Nothing calls this. Its claim is that ABOVE changes neither whether a dispense is accepted, nor
// anything that it leaves in a well.
pub fn is_same_from_above(deck: Deck, address: Address, volumes: Volumes) -> ProofOnly<Bool> {
  claim result

  var above = copy deck, inside = copy deck
  accepts_above = accepts(edit above, Step { action: :dispense(:above), address, volumes })
  accepts_inside = accepts(edit inside, Step { action: :dispense(:inside), address, volumes })
  proof_only(accepts_above == accepts_inside and identical(above.slots, inside.slots))
}

fn accepts(edit deck: Deck, step: Step) -> Bool {
  run(edit deck, :pipette(step)) catch _ { return false }
  true
}
