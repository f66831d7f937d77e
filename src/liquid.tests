fn reagent(number: Int) -> Ingredient {
  Ingredient.new(:reagent, "r{number}") else panic("that is a name")
}

fn blend(amounts: [Int]) -> Liquid {
  var liquid = Liquid.empty()
  for number, amount in amounts { liquid.add(Liquid.of(reagent(number), amount)) }
  liquid
}

test "a portion has the same makeup as the whole" {
  var liquid = blend([30_000, 10_000])
  portion = liquid.withdraw(4_000)
  expect portion.amounts.value.values() == [3_000, 1_000]
  expect liquid.amounts.value.values() == [27_000, 9_000]
}

test "a share that rounds to nothing goes along as a trace, whether it's first or last" {
  for (amounts, shares) in [([1, 99_999], [0, 1_000]), ([99_999, 1], [1_000, 0])] {
    var liquid = blend(amounts)
    expect liquid.withdraw(1_000).amounts.value.values() == shares
  }
}

test "a liquid that is used up leaves traces" {
  var liquid = blend([5, 7])
  _ = liquid.withdraw(12)
  expect liquid.volume == 0 and liquid.has(reagent(0)) and liquid.has(reagent(1))
}

test "a liquid holds what is diluted in it, but not what touched it or was used up" {
  var liquid = blend([1, 99_999])
  liquid.add(Liquid.of(reagent(2), 5).traces())
  portion = liquid.withdraw(1_000)
  expect portion.amount(reagent(0)) == 0 and portion.holds(reagent(0))
  expect portion.has(reagent(2)) and not portion.holds(reagent(2))

  _ = liquid.withdraw(99_000)
  liquid.add(blend([7]))
  expect liquid.has(reagent(1)) and not liquid.holds(reagent(1))
}

test "putting a portion back restores the liquid" (amounts: List<u16>, wanted: u16) {
  whole = blend(amounts.map(amount => Int(amount)) + [1])
  volume = 1 + Int(wanted) % whole.volume
  var liquid = copy whole
  portion = liquid.withdraw(volume)
  expect portion.amounts.value.values().sum() == volume
  liquid.add(portion)
  expect liquid == whole
}
