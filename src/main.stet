// The command line. Only this module reads files or prints.
import cli
import ./words

// Finds search rules that loop, cancel each other or send a traveler to the wrong place.
type Command =
  | trace(query: Text)  // show each step that the rules take on one query

Command is cli.Cli

fn main() -> u8 {
  command = cli.read<Command>("synonyms") catch e { return cli.report(e) }
  match command {
    :trace(query) => Console.print(words.quoted(words.split(query)))
  }

  0
}
