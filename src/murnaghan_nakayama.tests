test "the table of 5 is the textbook one" {
  textbook = [
    [1, 1, 1, 1, 1, 1, 1],
    [-1, 0, -1, 1, 0, 2, 4],
    [0, -1, 1, -1, 1, 1, 5],
    [1, 0, 0, 0, -2, 0, 6],
    [0, 1, -1, -1, 1, -1, 5],
    [-1, 0, 1, 1, 0, -2, 4],
    [1, -1, -1, 1, 1, -1, 1],
  ]

  expect "{calculate(5).rows}" == "{textbook}"
}

// Frobenius's formula, which removes no strips. With k variables, a class gives the product of the
// differences x_i - x_j, for i < j, and of a sum of powers for each cycle. A shape's value is the
// coefficient of the term in which x_i has the exponent parts[i] + k - 1 - i.
type Polynomial = Map<List<Int>, Int>

// Multiplies by a sum of terms, each of which is a variable's number and a coefficient.
fn times(polynomial: Polynomial, terms: [(Int, Int)], power: Int) -> Polynomial {
  var product = Polynomial()
  for exponents, coefficient in polynomial {
    for (variable, factor) in terms {
      var raised = copy exponents
      raised[variable] += power
      product.get_or_insert(raised, 0) += coefficient * factor
    }
  }

  product.retain((_, coefficient) => coefficient != 0)
  product
}

fn differences(k: Int) -> Polynomial {
  var product = Polynomial()
  product[List.filled(k, 0)] = 1
  for j in 0..k {
    for i in 0..j { product = times(product, [(i, 1), (j, -1)], 1) }
  }

  product
}

fn frobenius(k: Int, cycles: Partition) -> Polynomial {
  var product = differences(k)
  for length in cycles.parts {
    product = times(product, List.filled_by(k, i => (i, 1)), length)
  }

  product
}

// The polynomials grow quickly with the number of variables, which is a shape's number of lines.
test "the values are those of Frobenius's formula" {
  (degree, max_lines) = each((0, 0), (1, 1), (2, 2), (3, 3), (4, 4), (5, 5), (8, 4), (14, 3))
  grid = calculate(degree)
  for column, cycles in grid.partitions {
    polynomial = frobenius(max_lines, cycles)
    for row, shape in grid.partitions {
      if shape.parts.size > max_lines { continue }

      exponents = List.filled_by(max_lines, i => (shape.parts.get(i) else 0) + max_lines - 1 - i)
      expect grid.rows[row][column].to_int() == (polynomial.get(exponents) else 0)
    }
  }
}

// Orthogonality can't tell a shape's row from its transpose's, and the test above has no tall
// shapes.
test "transposing a shape reverses its signs on the odd permutations" {
  grid = calculate(each(1..=12))
  for row, shape in grid.partitions {
    columns = List.filled_by(shape.parts[0], box => Part(shape.parts.count(line => line > box)))
    transposed = grid.partitions.find(Partition { parts: columns }) else panic("it's listed")
    for column, cycles in grid.partitions {
      sign = if (grid.degree - cycles.parts.size) % 2 == 0 { 1 } else { -1 }
      expect grid.rows[transposed][column] == grid.rows[row][column].mul_int(sign)
    }
  }
}
