// What's said about a wrong command line, where cli's own message would mislead.
import cli

// A command line as it was typed, with no word checked. An error alone doesn't say what else was
// on the line.
type Typed = | product(TypedProduct)
data TypedProduct { values: List<Text>, rows: List<Text> }

Typed is cli.Cli
TypedProduct is cli.Cli { rows as "ROW" }

// `error` is cli's reason for refusing these arguments.
pub fn explain(error: cli.Error, arguments: [Str]) -> LogLine {
  // Another command, or an unknown option, needs nothing added.
  typed = cli.parse<Typed>("chartab", arguments) catch _ { return "{error}" }
  match typed {
    // What follows a space in a list can't be told from a row.
    :product(product) if not product.values.is_empty() and error.name.unquoted() == "ROW" =>
      "--values takes commas and no spaces, and the other arguments are rows. {error}"
    else => "{error}"
  }
}
