import cli
import io
import system
import unicode
import ./audit { Audit }
import ./brief { Brief }
import ./comparison
import ./exchange
import ./house { House }
import ./house_file
import ./plain
import ./report
import ./search
import ./study { Model, Study }
import ./warnings

// Compares radiant heater layouts for a meeting house.
type Command =
  | compare(house: cli.FileOrDash, Compare)  // find the best safe layouts, and compare them
  | check(house: cli.FileOrDash)  // check the exchange totals against a slow, plain calculation

type Count = Int where 1 <= it <= 1_000_000

data Compare {
  layouts: Count = 3,  // show up to N of the layouts that are found
  effort: Count = 50,  // cut each search short after N million trials
  night: Text?,        // show each layout as it's switched for this kind of night
}

Command is cli.Cli
Compare is cli.Cli { night as "--night NAME" }

// What a command prints, and whether that's good news.
data Answer { text: Text, is_good: Bool }

// Standard output gets a command's answer as it is, and nothing else but the help.
claim before io.write_stdout(printed) { last run returned answer and printed == answer.text }
claim never uses Stdout except [io.write_stdout, cli.read, cli.report]

fn read_house(file: cli.FileOrDash) -> House {
  house_file.parse(io.reader_or_stdin(file.path()).read_all())
}

fn compare(take supplied: House, options: Compare) -> Answer {
  claim fails
    == (options.night is some(name)
      and not (old supplied).nights.any(night => night.name == unicode.nfc(name)))
  claim if succeeds {
    last report.render(_, outcome, _, _) returned text
      and result.text == text
      and result.is_good == not outcome.layouts.is_empty()
  }

  // The report is of all that the search found, and of nothing else but the committee's own.
  claim before report.render(_, outcome, entries, _) {
    last comparison.entries_for(_, found, _) returned listed
      and found == outcome.layouts
      and listed == entries
  }

  night: Size? = if options.night is some(name) {
    house_file.find_night(supplied, name)
  } else {
    none
  }

  study = Study(supplied)
  max_trials = options.effort * 1_000_000
  outcome = search.recommend(Brief.for_house(study), options.layouts, max_trials)
  entries = comparison.entries_for(study, outcome.layouts, max_trials)
  text = report.render(study, outcome, entries, night)
  Answer { text, is_good: not outcome.layouts.is_empty() }
}

fn check(supplied: House) -> Answer {
  scene = Model(supplied).probing(supplied.protected)
  result = Audit(scene.patches(), exchange.solve(scene), plain.solve(scene))
  Answer { text: result.summary(warnings.for_house(supplied)), is_good: result.outside == 0 }
}

fn run(command: Command) -> Answer {
  match command {
    :compare(file, options) => compare(read_house(file), options)
    :check(file) => check(read_house(file))
  }
}

fn main() -> u8 {
  command = cli.read<Command>("warmth") catch e { return cli.report(e) }
  answer = run(command) catch e {
    return match e {
      house_file.Mistake(mistake) => io.report(2, "warmth: {system.unquoted_line(mistake.message)}")
      io.Error(reason) => io.report(2, "warmth: {reason}")
    }
  }

  io.write_stdout(answer.text) catch e { return io.report(3, "warmth: output was lost: {e}") }
  if answer.is_good { 0 } else { 1 }
}
