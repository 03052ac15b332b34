// What's said about a wrong command line, where cli's own message would mislead.
import cli
import system

// A command line as it was typed, with no word checked. An error alone doesn't say what else was
// on the line.
type Typed = product(TypedProduct) | multiplicity(words: List<Text>)
data TypedProduct { values: List<Text>, rows: List<Text> }

Typed is cli.Cli
TypedProduct is cli.Cli { rows as "ROW" }

// `error` is cli's reason for refusing these arguments.
pub fn explain(error: cli.Error, arguments: [Str]) -> LogLine {
  // Another command, or an unknown option, needs nothing added.
  typed = cli.parse<Typed>("chartab", arguments) catch _ { return "{error}" }
  match typed {
    // What follows a space in a list can't be told from a row.
    :product(product) if not product.values.is_empty() and error.name.unquoted() == "ROW" =>
      "--values takes commas and no spaces, and the other arguments are rows. {error}"
    :multiplicity(_) if error.reason is :too_few => system.unquoted_line(as_typed("{error}"))
    // cli would blame the target first, as in `multiplicity in 3 3`.
    :multiplicity(words) if words.get(1) != "in" =>
      "the second argument has to be the word in: TARGET in ROW..."
    else => "{error}"
  }
}

// cli needs an operand's name in capitals, but this one is a word to type as it stands.
pub fn as_typed(usage: Str) -> Text { usage.replace("TARGET IN", "TARGET in") }
