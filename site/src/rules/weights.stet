// The things that can be clipped to the fingertip.

pub table Weight | label: Str    | grams: Int {
  peg            | "Clothes peg" | 15
  duck           | "Rubber duck" | 30
  padlock        | "Padlock"     | 50
}

pub fn total_grams(weights: [Weight]) -> Int { weights.sum(weight => weight.grams) }
