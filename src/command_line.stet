// How a command line is read, and what's said about a wrong one. cli prints the comments on
// Command, its cases and its option as the help.
import cli
import system
import ./class_values { ClassValues }
import ./listing
import ./partition { Degree, Partition }

// Exact character tables of the symmetric groups.
pub type Command =
  | partitions(n: Degree)     // list the partitions of N
  | table(n: Degree)          // print the character table for N objects
  | check(n: Degree)          // check the old and the exact table against the identities
  | overflows(n: Degree)      // list the entries that the old module gets wrong
  | product(Product)          // multiply rows and any --values V1,V2,... into a sum of rows
  | value(Entry)              // print one entry of the table
  | row(row: Partition)       // print one row's value on every class
  | column(class: Partition)  // print every row's value on one class
  | multiplicity(Occurrence)  // print how often one row occurs in a product of rows

// The rows are read first, so that their fault is reported even if a list is malformed too.
pub data Product {
  factors: Factors,
  given: List<ClassValues>,  // multiply by an integer per class, in the order of partitions N
}
  where given.all(list => listing.has_count(factors[0].degree(), list.values.size)),
    "--values needs one value for each class"

pub data Entry { shape: Partition, cycles: Partition } where shape.degree() == cycles.degree()

pub data Occurrence { target: Partition, word: WordIn, factors: Shapes }
  where factors.all(shape => shape.degree() == target.degree())

type Shapes = List<Partition> where it.size > 0
type Factors = Shapes where it.all(shape => shape.degree() == it[0].degree())
type WordIn = Text where it == "in"

// The message for the rules of Entry, Occurrence and Factors. A `where` can't name a constant as
// its message, so `explain` gives it.
const different_numbers: LogLine = "needs partitions of the same number"

// What the help and the errors call an operand that's a row.
const row_operand = "ROW"

Command is cli.Cli
Product is cli.Cli { given as "--values V1,V2,...", factors as row_operand }
Occurrence is cli.Cli { target as "TARGET", word as "IN", factors as row_operand }
Entry is cli.Cli { shape as row_operand, cycles as "CLASS" }

// cli needs an operand's name in capitals, but Occurrence's IN is a word to type as it stands.
fn as_typed(usage: Str) -> Text { usage.replace("TARGET IN", "TARGET in") }

// What the command line comes to. `read` prints nothing itself.
pub type Request = command(Command) | help(Text) | mistake(LogLine)

pub fn read() -> Request {
  command = cli.read<Command>("chartab", prints_help: false) catch e {
    if e.reason is :help {
      return :help(as_typed(e.help.map(line => "{line}\n").join("")))
    }

    return :mistake(explain(e, Env.args().map(argument => argument[..])))
  }

  :command(command)
}

// Gives cli's reason for refusing the arguments, reworded where it would mislead. Its error only
// tells of the first fault, and not what else was on the line.
fn explain(error: cli.Error, arguments: [Str]) -> LogLine {
  // A rule that compares several arguments has no one position to blame.
  is_mismatch = error.reason is :invalid and error.position is none

  match error.command {
    "product" if error.name.unquoted() == row_operand => {
      fault: LogLine = if is_mismatch { "{error.name}: {different_numbers}" } else { "{error}" }
      if not has_values_option(arguments) { return fault }

      // What follows a space in a list can't be told from a row.
      "--values takes commas and no spaces, and the other arguments are rows. {fault}"
    }
    "multiplicity" if error.reason is :too_few => system.unquoted_line(as_typed("{error}"))
    // cli would blame the target first, as in `multiplicity in 3 3`.
    "multiplicity" if error.reason is :invalid and WordIn.of(second_operand(arguments)) is none =>
      "the second argument has to be the word in: TARGET in ROW..."
    "value" | "multiplicity" if is_mismatch => different_numbers
    else => "{error}"
  }
}

// Everything after the first `--` is an operand.
fn has_values_option(arguments: [Str]) -> Bool {
  end = arguments.find("--") else arguments.size
  arguments[..end].any(argument => argument.cut('=').0 == "--values")
}

// The arguments are a command and two operands or more, perhaps with a `--` among them.
fn second_operand(arguments: [Str]) -> Str {
  if arguments[..3].has("--") { arguments[3] } else { arguments[2] }
}
