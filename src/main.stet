// The command line, and the message and exit code for each failure.
import cli
import io
import ./comment { Article, Comment, Id }
import ./settings { Settings }
import ./spool { Spool }

// Checks a folder of comments, and turns to the fresh ones when it's swamped.
type Command =
  | init(spool: cli.File, Settings)          // make a spool, or replace its settings
  | submit(spool: cli.File, id: Id, Submit)  // add a comment, whose text is on standard input

data Submit {
  article: Article,  // the article that it's about
  parent: Id?,       // the comment that it replies to
}

Command is cli.Cli
Submit is cli.Cli { article as "--article NAME", parent as "--parent ID" }

fn run(command: Command) {
  match command {
    :init(folder, chosen) => spool.create(folder.path(), chosen)
    :submit(folder, id, Submit { article, parent }) => {
      target = Spool.open(folder.path())
      text = io.read_stdin().into_text() else fail io.error("standard input", :not_utf8)
      target.deliver(id, Comment { article, parent, text })
    }
  }
}

fn main() -> u8 {
  command = cli.read<Command>("spool") catch e { return cli.report(e) }
  run(command) catch e {
    return match e {
      io.Error(cause) => io.report(1, "spool: {cause}")
      spool.NotASpool(_) =>
        io.report(1, "spool: that folder isn't a spool, so run `spool init` first")
      spool.IdTaken(taken) => io.report(3, "spool: there's already a comment {taken.id}")
    }
  }

  0
}
