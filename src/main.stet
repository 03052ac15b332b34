// The chartab command. It reads the command line, asks the other modules, and prints their answer.
import cli
import io
import ./character_table { CharacterTable }
import ./listing
import ./partition { Degree }
import ./reports

// Exact character tables of the symmetric groups.
type Command =
  | partitions(n: Degree)  // list the partitions of N
  | table(n: Degree)       // print the character table for N objects

Command is cli.Cli

fn run(command: Command, print: fn([u8]) fails io.Error) {
  match command {
    :partitions(degree) => listing.each_partition(degree, partition => print("{partition}\n"))
    :table(degree) => reports.print_table(CharacterTable.of_degree(degree), print)
  }
}

fn main() -> u8 {
  command = cli.read<Command>("chartab") catch e { return cli.report(e) }
  io.with_stdout(print => run(command, print)) catch e { return io.report(1, "chartab: {e}") }
  0
}
