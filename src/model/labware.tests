// The model's own figures for the plates and the racks.

// The volumes here are in nanoliters, and were worked out apart from the robot, from the wells'
// sizes.
pub table Labware | rows: Int | columns: Int | rows_per_tip: Int | capacity: Int {
  pcr96           | 8         | 12           | 1                 | 205_906
  flat96          | 8         | 12           | 1                 | 358_378
  round96         | 8         | 12           | 1                 | 360_841
  deep96          | 8         | 12           | 1                 | 2_241_334
  flat384         | 16        | 24           | 2                 | 125_235
  trough12        | 1         | 12           | 0                 | 15_137_200
  trough1         | 1         | 1            | 0                 | 189_925_000
}

// Several are at the top of one well's narrow bottom, or next to it. Two are above some brims.
pub table Height | micrometers: Int {
  bottom         | 0
  usual          | 500
  in_groove      | 1_999
  top_of_bowl    | 3_450
  middle         | 7_000
  above_cone     | 11_001
  high           | 26_000
}

// The liquid below a tip at each of those heights, as if the walls went on above the brim.
table volumes_below(labware: Labware) -> [Int; 7] {
  :pcr96    => [0, 9, 523, 2_688, 22_450, 87_138, 443_489]
  :flat96   => [0, 16_592, 66_333, 114_482, 232_282, 365_047, 862_760]
  :round96  => [0, 2_579, 34_946, 86_004, 218_748, 368_357, 929_212]
  :deep96   => [0, 176, 11_190, 57_524, 291_374, 560_401, 1_568_934]
  :flat384  => [0, 5_445, 21_770, 37_571, 76_230, 119_801, 283_140]
  :trough12 => [0, 36_388, 581_618, 1_426_390, 3_493_200, 5_822_583, 14_555_000]
  :trough1  => [0, 3_798_500, 15_186_403, 26_209_650, 53_179_000, 83_574_597, 197_522_000]
}

pub fn Labware.volume_below(self, height: Height) -> Int { volumes_below(self)[Int(height)] }

pub table Rack | capacity: Int {
  tips20       | 20_000
  tips200      | 200_000
  tips1000     | 1_000_000
}
