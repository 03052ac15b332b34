// A row's multiplicity in a product is their inner product, divided by the group's order. If the
// product is a character, that's a nonnegative whole number.
import big { Integer, Nat }
import ./arithmetic

// Why a quotient can't be a multiplicity. One that's both counts as fractional.
pub type Fault = fractional | negative

pub fn from_inner_product(inner_product: Integer, order: Integer) -> Nat {
  proved require order.value() > 0
  spec fault = fault_of(inner_product.value(), order.value())
  claim if succeeds {
    fault is none and result.value() * order.value() == inner_product.value()
  }

  claim if fails Fault(found) { fault == found }

  quotient = arithmetic.exact_quotient(inner_product, order) else fail Fault.fractional

  // Zero is never marked as negative.
  prove quotient.magnitude.is_zero() == (quotient.value() == 0)
  if quotient.negative { fail Fault.negative }
  quotient.magnitude
}

// What's wrong with the multiplicity `total` / `order`.
pub spec fn fault_of(total: Int, order: Int) -> Fault? {
  if order == 0 or total % order != 0 { return :fractional }
  if total < 0 { :negative } else { none }
}
