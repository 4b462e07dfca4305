// Why a fraction has just one spelling in its lowest terms.
part of concentration

proof fn reducing_leaves_no_factor(a: Divisor, b: Divisor, common: Divisor) {
  require common == a.gcd(b)
  claim (a / common).gcd(b / common) == 1

  left = (a / common).gcd(b / common)
  division_is_unique(a, left * common, a / common / left, 0)
  division_is_unique(b, left * common, b / common / left, 0)
  prove common % (left * common) == 0
}

// This follows Euclid's algorithm on a/b and c/d together, since it takes the same turns on both.
proof fn lowest_terms_are_unique(a: Divisor, b: Divisor, c: Divisor, d: Divisor) {
  require a.gcd(b) == 1 and c.gcd(d) == 1 and a * d == c * b
  claim a == c and b == d
  decreases a + b

  if a > b {
    lowest_terms_are_unique(a - b, b, c - d, d)
  } else if b > a {
    lowest_terms_are_unique(b - a, a, d - c, c)
  }
}
