// What a liquid carries without its taking up any volume.
import ./liquid { Ingredient, Nanoliters }

// In thousandths of a nanogram of DNA, or of a microgram of beads.
pub type Mass = Int where it >= 0

pub type Solid = beads | dna(sample: Ingredient)

pub Solid is Shown {
  fn text(self) -> Text {
    match self {
      :beads => "beads"
      :dna(sample) => "dna {sample.name.value}"
    }
  }
}

// What a magnet keeps in a well while a tip draws from it.
pub type Pellet = nothing | beads | beads_and_dna

pub table keeps(pellet: Pellet, solid: Solid) -> Bool {
  :beads         | :beads => true
  :beads_and_dna | _      => true
  _              | _      => false
}

// A solid leaves no trace, so one that is used up has no entry.
pub type Solids { pub readonly masses: Frozen<Map<Solid, Mass>> }
  claim every _, mass in @masses.value { mass > 0 }

pub fn Solids.empty() -> Solids { Solids { masses: Frozen.of(Map()) } }

pub fn Solids.of(beads: Mass, sample: Ingredient, dna: Mass) -> Solids {
  claim result.mass(:beads) == beads
  claim every each: Ingredient {
    result.mass(:dna(each)) == if each == sample { dna } else { 0 }
  }

  var masses = Map<Solid, Mass>()
  if beads > 0 { masses[:beads] = beads }
  if dna > 0 { masses[:dna(sample)] = dna }
  Solids { masses: Frozen.of(masses) }
}

pub fn Solids.mass(self, solid: Solid) -> Mass { @masses.value.get(solid) else 0 }

pub spec fn Solids.total_dna(self) -> Int { dna_in(@masses.value.entry_list()) }

spec fn dna_in(entries: [MapEntry<Solid, Mass>]) -> Int {
  entries.sum(entry => if entry.key is :dna(_) { entry.value } else { 0 })
}

// Whether `share` is `total * part / whole` to the nearest whole number, with halves going up.
pub spec fn is_nearest_share(share: Int, total: Int, part: Int, whole: Int) -> Bool {
  -whole < 2 * (share * whole - total * part) <= whole
}

pub fn Solids.has_dna(self) -> Bool {
  claim result == any sample: Ingredient { @mass(:dna(sample)) > 0 }

  @masses.value.any((solid, _) => solid is :dna(_))
}

pub fn Solids.add(edit self, other: Solids) {
  claim every solid: Solid { @mass(solid) == old @mass(solid) + other.mass(solid) }

  if other.masses.value.is_empty() { return }
  var masses = copy @masses.value
  for solid, mass in other.masses.value { masses.get_or_insert(solid, 0) += mass }
  @masses = Frozen.of(masses)
}

// Takes out what goes with a part of the liquid. The pellet stays.
pub fn Solids.withdraw(edit self, part: Nanoliters, whole: Nanoliters, pellet: Pellet) -> Solids {
  require 0 < part <= whole

  claim every solid: Solid { @mass(solid) + result.mass(solid) == old @mass(solid) }
  claim every solid: Solid {
    if keeps(pellet, solid) {
      result.mass(solid) == 0
    } else {
      -whole < result.mass(solid) * whole - old @mass(solid) * part < whole
    }
  }

  claim if pellet is not :beads_and_dna {
    is_nearest_share(result.total_dna(), (old self).total_dna(), part, whole)
  }

  if @masses.value.is_empty() { return self }

  // What one sample's DNA loses by rounding is carried to the next, or in an even pool they would
  // all round the same way. Starting from a half rounds their total to the nearest thousandth.
  var taken = Map<Solid, Mass>(), left = Map<Solid, Mass>()
  var carry = whole / 2
  spec var dna_seen = 0
  spec var dna_taken = 0
  for solid, mass in @masses.value {
    invariant 0 <= carry < whole
    invariant if pellet is not :beads_and_dna {
      dna_taken * whole + carry == dna_seen * part + whole / 2
        and dna_taken == dna_in(taken.entry_list())
        and dna_seen == @total_dna() - dna_in(_rest.entry_list())
    }

    invariant every each: Solid {
      (gone, kept) = (taken.get(each) else 0, left.get(each) else 0)
      if _rest.has(each) {
        not taken.has(each) and not left.has(each)
      } else {
        gone + kept == @mass(each)
          and if keeps(pellet, each) {
            gone == 0
          } else {
            -whole < gone * whole - @mass(each) * part < whole
          }
      }
    }

    share = match solid {
      _ if keeps(pellet, solid) => 0
      :beads => mass.mul_div(part, whole, :half_up) else never
      :dna(_) => {
        due = mass * part + carry
        carry = due % whole
        prove 0 <= due / whole <= mass
        spec dna_seen += mass
        spec dna_taken += due / whole
        due / whole
      }
    }

    if share > 0 { taken[solid] = share }
    if share < mass { left[solid] = mass - share }
  }

  @masses = Frozen.of(left)
  Solids { masses: Frozen.of(taken) }
}
