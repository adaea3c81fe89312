// The fish that a waterspout drops.
import ./grid { Square }

// `per_spout` is how many of them each waterspout carries.
pub table Species | kilograms: u8 | per_spout: u8 | plural: Str {
  tuna            | 15            | 4             | "tuna"
  cod             | 5             | 14            | "cod"
  herring         | 2             | 18            | "herring"
  sprat           | 1             | 24            | "sprats"
}

// A fish always falls straight down, so it stays over the same square.
pub data Fish { species: Species, square: Square }

// In kilograms.
pub fn weight(load: [Fish]) -> Int { load.sum(fish => Int(fish.species.kilograms)) }
