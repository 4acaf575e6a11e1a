// The food coloring that a grain carries. It changes nothing but the grain's look.
pub table Dye | red: F64 | green: F64 | blue: F64 {
  mint        | 0.36     | 0.8        | 0.6
  pink        | 1.0      | 0.33       | 0.58
  sky         | 0.2      | 0.5        | 1.0
  lemon       | 1.0      | 0.9        | 0.3
  violet      | 0.62     | 0.36       | 0.95
}

// The dropper goes round every color but the paste's own.
pub fn Dye.next(self) -> Dye { Dye.all[Int(self) % (Dye.all.size - 1) + 1] }

expect Dye.pink.next() == :sky and Dye.violet.next() == :pink
