// The chartab command. It reads the command line, asks the other modules, and prints their answer.
import cli
import error
import io
import ./capacity
import ./character_table { CharacterTable }
import ./command_line { Command, Product }
import ./formulas
import ./identities { Audit }
import ./listing
import ./lookups { Column, Row }
import ./murnaghan_nakayama
import ./old_table
import ./overflows
import ./partition { Degree }
import ./products
import ./reports
import ./theory

fn run(command: Command, print: fn([u8]) fails io.Error) {
  // It only answers the question that was asked.
  claim before reports.print_table(shown, _) { command == :table(shown.grid.degree) }
  claim before check_versions(degree, _) { command == :check(degree) }
  claim before show_overflows(degree, _) { command == :overflows(degree) }
  claim before show_product(asked, _) { command == :product(asked) }
  claim before reports.print_row(shown, _) { command == :row(shown.shape) }
  claim before reports.print_column(shown, _) { command == :column(shown.cycles) }
  claim before reports.print_number(shown, _) {
    match command {
      :value(entry) => if entry.cycles.is_identity() {
        shown == formulas.hook_dimension(entry.shape)
      } else {
        shown.value() == theory.character(entry.shape.parts, entry.cycles.parts)
      }
      :multiplicity(asked) => lookups.multiplicity(asked.target, asked.factors) returned _
        and theory.is_multiplicity(shown.value(), asked.target.parts, asked.factors)
      else => false
    }
  }

  // It doesn't succeed without answering.
  claim if succeeds and command is :partitions(degree) {
    listing.each_partition(degree, _) returned _
  }

  claim if succeeds and command is :table(_) { reports.print_table returned _ }
  claim if succeeds and command is :check(degree) { check_versions(degree, _) returned _ }
  claim if succeeds and command is :overflows(degree) { show_overflows(degree, _) returned _ }
  claim if succeeds and command is :product(asked) { show_product(asked, _) returned _ }
  claim if succeeds and command is :row(_) { reports.print_row returned _ }
  claim if succeeds and command is :column(_) { reports.print_column returned _ }
  claim if succeeds and command is :value(_) | :multiplicity(_) { reports.print_number returned _ }

  match command {
    :partitions(degree) => listing.each_partition(degree, partition => print("{partition}\n"))
    :table(degree) => reports.print_table(CharacterTable.of_degree(degree), print)
    :check(degree) => check_versions(degree, print)
    :overflows(degree) => show_overflows(degree, print)
    :product(asked) => show_product(asked, print)
    :value(entry) => reports.print_number(lookups.value(entry.shape, entry.cycles), print)
    :row(shape) => reports.print_row(Row.of_shape(shape), print)
    :column(cycles) => reports.print_column(Column.of_class(cycles), print)
    :multiplicity(asked) => {
      count = lookups.multiplicity(asked.target, asked.factors)
      reports.print_number(count.to_integer(), print)
    }
  }
}

fn check_versions(degree: Degree, print: fn([u8]) fails io.Error) {
  // Each version is reported with the audit of its own table.
  claim before reports.print_audit(version, audit, _) {
    if version == "old" {
      any old_table.calculate(n) returned grid { n == degree and audit == identities.audit(grid) }
    } else {
      any murnaghan_nakayama.calculate(n) returned grid {
        n == degree and audit == identities.audit(grid)
      }
    }
  }

  // Neither version is left out.
  claim if succeeds {
    reports.print_audit("old", _, _) returned _ and reports.print_audit("exact", _, _) returned _
  }

  // It only succeeds if the exact table satisfies both identities.
  claim if succeeds {
    any murnaghan_nakayama.calculate(n) returned grid {
      n == degree
        and identities.wrong_dimensions(grid).is_empty()
        and identities.wrong_inner_products(grid).is_empty()
    }
  }

  old_audit = identities.audit(old_table.calculate(degree))
  exact_audit = identities.audit(murnaghan_nakayama.calculate(degree))
  report_audits(old_audit, exact_audit, print)
}

// A fault in the old table is what the user came to find, so only one in the exact table fails.
fn report_audits(old_audit: Audit, exact_audit: Audit, print: fn([u8]) fails io.Error) {
  reports.print_audit("old", old_audit, print)
  reports.print_audit("exact", exact_audit, print)
  if not exact_audit.is_clean() { fail error.other("the exact table fails its checks") }
}

fn show_overflows(degree: Degree, print: fn([u8]) fails io.Error) {
  // What's reported is all that differs between the two tables of this number.
  claim before reports.print_differences(shapes, reported, _) {
    any CharacterTable.of_degree(n) returned exact {
      any old_table.calculate(m) returned old_grid {
        n == degree
          and m == degree
          and shapes == exact.grid.partitions
          and reported == overflows.locate(exact, old_grid)
      }
    }
  }

  claim if succeeds { reports.print_differences returned _ }

  // Otherwise the old table would run out of room only after the exact one's slow check.
  capacity.check_room(degree, :both_tables)

  characters = CharacterTable.of_degree(degree)
  differences = overflows.locate(characters, old_table.calculate(degree))
  reports.print_differences(characters.grid.partitions, differences, print)
}

fn show_product(asked: Product, print: fn([u8]) fails io.Error) {
  // What's decomposed, or refused, is the product of just the rows named and the values given.
  claim before products.decompose(used, positions, given) {
    given == asked.given and products.are_shapes_at(asked.factors, used.grid, positions)
  }

  // What's printed is that decomposition, with the same table.
  claim before reports.print_decomposition(shown, multiplicities, _) {
    any products.decompose(used, _, _) returned found { used == shown and found == multiplicities }
  }

  // Each multiplicity is the one that `multiplicity` would print.
  claim before reports.print_decomposition(shown, multiplicities, _) {
    if asked.given.is_empty() {
      products.are_multiplicities(multiplicities, shown.grid, asked.factors)
    }
  }

  claim if succeeds { reports.print_decomposition returned _ }

  characters = CharacterTable.of_degree(asked.factors[0].degree())
  positions = asked.factors.map(
    shape => Size(characters.grid.partitions.find(shape) else panic("every partition is listed"))
  )
  counts = products.decompose(characters, positions, asked.given)
  reports.print_decomposition(characters, counts, print)
}

fn main() -> u8 {
  // A command that fails always ends with exit code 1.
  claim if run failed _ { result == 1 }

  // So does output that's lost. Console can't report that, so nothing is printed through it.
  claim if io.with_stdout failed _ { result == 1 }
  claim Console.print never called

  // A wrong command line prints nothing, and exits with 2.
  claim cli.read returned _
    or cli.read failed cli.Error { reason: :help, .. }
    or (result == 2 and io.with_stdout never called)

  match command_line.read() {
    :command(command) => answer(print => run(command, print))
    :help(text) => answer(print => print(text))
    :mistake(message) => io.report(2, "chartab: {message} (see --help)")
  }
}

// Returns the exit code.
fn answer<E: Shown>(write: fn(fn([u8]) fails io.Error) fails E | io.Error) -> u8 {
  io.with_stdout(write) catch e { return io.report(1, "chartab: {e}") }
  0
}
