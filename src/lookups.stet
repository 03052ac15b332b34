// Parts of a table that are found without the rest of it. With no whole table to check, a row, a
// column or a multiplicity is checked as far as it can be on its own. A single value has no check,
// and rests on the proofs alone.
part proofs/lookups

import big { Integer, Nat }
import parallel
import ./arithmetic
import ./capacity
import ./character_table { CharacterTable }
import ./combinations
import ./enumeration
import ./formulas
import ./identities
import ./listing
import ./multiplicities { Fault }
import ./murnaghan_nakayama
import ./partition { Partition }
import ./theory

pub type FailedCheck =
  | wrong_dimension
  | wrong_row_squares
  | wrong_column_squares
  | wrong_column_sum
  | wrong_multiplicity(Fault)

table describe(check: FailedCheck) -> LogLine {
  :wrong_dimension                 => "a dimension differs from the hook length formula's"
  :wrong_row_squares               => "a row's squares times the class sizes don't add up to N!"
  :wrong_column_squares            => "the column's squares don't add up to N! divided by its class's size"
  :wrong_column_sum                => "the column's values times the dimensions have the wrong sum"
  :wrong_multiplicity(:fractional) => "the multiplicity isn't a whole number"
  :wrong_multiplicity(:negative)   => "the multiplicity is negative"
}

pub FailedCheck is Shown {
  fn text(self) -> LogLine { "the answer is withheld, because {describe(self)}" }
}

pub fn value(shape: Partition, cycles: Partition) -> Integer {
  require shape.degree() == cycles.degree()
  claim if cycles.is_identity() {
    result == formulas.hook_dimension(shape)
  } else {
    result.value() == theory.character(shape.parts, cycles.parts)
  }

  // On the identity, the rule would visit every diagram that fits inside the shape.
  if cycles.is_identity() { return formulas.hook_dimension(shape) }
  combinations.value(shape, cycles)
}

fn check_dimension(shape: Partition, dimension: Integer) {
  if dimension != formulas.hook_dimension(shape) { fail FailedCheck.wrong_dimension }
}

// A row that has passed its checks. Only this module can make one.
pub type Row {
  pub readonly shape: Partition,
  pub readonly classes: List<Partition>,
  pub readonly values: List<Integer>,
  pub readonly sizes: List<Integer>,
}
  // It has every class, with its true value and its size.
  claim listing.is_listing(@classes, @shape.degree()) and theory.is_row(@values, @shape.parts)
  claim @sizes.size == @classes.size and every column, cycles in @classes {
    @sizes[column].value() == theory.class_size(cycles.parts)
  }
  // Its value on the identity is the hook length formula's dimension.
  claim any column, cycles in @classes {
    cycles.is_identity() and @values[column] == formulas.hook_dimension(@shape)
  }
  // Its squares times the class sizes add up to N!.
  claim identities.inner_product(@sizes, @values, @values) == theory.factorial(@shape.degree())

pub fn Row.of_shape(shape: Partition) -> Row {
  claim if succeeds { result.shape == shape }

  capacity.check_room(shape.degree(), :row)

  classes = listing.list(shape.degree())
  values = combinations.row(shape)
  sizes = parallel.map(classes, cycles => formulas.class_size(cycles))
  check_row(shape, values, sizes)
  proof enumeration.ends_with_ones(shape.degree(), shape.degree())
  prove classes[classes.size - 1].is_identity()
  Row { shape, classes, values, sizes }
}

// The last class is the identity.
fn check_row(shape: Partition, values: [Integer], sizes: [Integer]) {
  check_dimension(shape, values[values.size - 1])

  squares = arithmetic.dot(arithmetic.pointwise(sizes, values), values)
  if squares != formulas.group_order(shape.degree()) { fail FailedCheck.wrong_row_squares }
}

// A column that has passed its checks. Only this module can make one.
pub type Column {
  pub readonly cycles: Partition,
  pub readonly shapes: List<Partition>,
  pub readonly values: List<Integer>,
  pub readonly dimensions: List<Integer>,
}
  // It has every shape, with its true value and the hook length formula's dimension.
  claim listing.is_listing(@shapes, @cycles.degree()) and theory.is_column(@values, @cycles.parts)
  claim @dimensions.size == @shapes.size
    and every row, shape in @shapes { @dimensions[row] == formulas.hook_dimension(shape) }
  // Its squares add up to N! divided by the class's size.
  claim arithmetic.sum_of_products(@values, @values, @values.size)
      * formulas.class_size(@cycles).value()
    == theory.factorial(@cycles.degree())
  // Its values times the dimensions add up to 0, or to N! for the identity.
  claim arithmetic.sum_of_products(@values, @dimensions, @values.size)
    == if @cycles.is_identity() { theory.factorial(@cycles.degree()) } else { 0 }
  // The identity's values are dimensions too.
  claim if @cycles.is_identity() { @values == @dimensions }

pub fn Column.of_class(cycles: Partition) -> Column {
  claim if succeeds { result.cycles == cycles }

  capacity.check_room(cycles.degree(), :column)

  values = murnaghan_nakayama.calculate_column(cycles)
  shapes = listing.list(cycles.degree())
  dimensions = parallel.map(shapes, shape => formulas.hook_dimension(shape))
  check_column(cycles, values, dimensions)
  Column { cycles, shapes, values, dimensions }
}

fn check_column(cycles: Partition, values: [Integer], dimensions: [Integer]) {
  if cycles.is_identity() and values != dimensions { fail FailedCheck.wrong_dimension }

  order = formulas.group_order(cycles.degree())
  squares = arithmetic.dot(values, values)
  if squares.mul(formulas.class_size(cycles)) != order { fail FailedCheck.wrong_column_squares }

  expected = if cycles.is_identity() { order } else { Integer.from_int(0) }
  if arithmetic.dot(values, dimensions) != expected { fail FailedCheck.wrong_column_sum }
}

// How many times the target occurs in the product of the factors.
pub fn multiplicity(target: Partition, factors: [Partition]) -> Nat {
  require factors.all(factor => factor.degree() == target.degree())
  claim if succeeds {
    theory.is_multiplicity(result.value(), target.parts, factors)
  }

  // Every row that it uses has passed its checks.
  claim if succeeds {
    Row.of_shape(target) returned _ and every factor in factors { Row.of_shape(factor) returned _ }
  }

  // A row that's named again, as in a power, is only calculated once.
  first = Row.of_shape(target)
  var known = Map.of_pairs([(target, first.values)])
  var product = List.filled(first.values.size, Integer.from_int(1))
  for done, factor in factors {
    invariant every shape, values in known { theory.is_row(values, shape.parts) }
    invariant every shape, _ in known { Row.of_shape(shape) returned _ }
    invariant every earlier in factors[..done] { known.has(earlier) }
    invariant product.size == first.values.size
    invariant every column, cycles in first.classes {
      product[column].value() == theory.product(factors[..done], cycles.parts)
    }

    if not known.has(factor) { known[factor] = Row.of_shape(factor).values }
    product = arithmetic.pointwise(product, known[factor])
  }

  weighted = arithmetic.pointwise(first.sizes, product)
  inner_product = arithmetic.dot(weighted, first.values)
  order = formulas.group_order(target.degree())
  count = multiplicities.from_inner_product(inner_product, order) catch fault {
    fail FailedCheck.wrong_multiplicity(fault)
  }

  proof arithmetic.weigh_first(first.sizes, product, weighted, first.values, product.size)
  proof theory.inner_product_gives_multiplicity(
    count.value(),
    target.parts,
    factors,
    first.sizes,
    product,
    first.values,
  )
  count
}
