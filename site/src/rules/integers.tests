fn signed(limbs: [u64], is_negative: Bool) -> Integer {
  Integer.from_sign_and_magnitude(is_negative, Nat.from_limbs(limbs))
}

test "long and short numbers get the library's answers" (
  a: (List<u64>, Bool),
  b: (List<u64>, Bool),
) {
  (first, second) = (signed(a.0, a.1), signed(b.0, b.1))
  expect product(first, second) == first.mul(second) and digits(first) == first.decimal()
  expect common_factor(first, second).magnitude == first.magnitude.gcd(second.magnitude)
  expect second.is_zero() or divide(first, second) == first.div_rem_floor(second)
}
