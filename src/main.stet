// The taxparams command. Only this module touches files, the clock and the terminal.
import cli
import io
import scan
import system
import time
import zone
import ./act { Act }
import ./amend { Amended, Amendment }
import ./bands
import ./dates { AsOf, Dates, Day, day_text }
import ./enact
import ./lookup
import ./query { Query }
import ./render
import ./syntax
import ./tree { Parameter }
import ./values
import ./warnings { Warning }

// Reads and amends files of dated tax parameters. A DATE is YYYY-MM-DD, and a PATH is names with
// dots between them, such as income_tax.allowance.
type Command =
  | show(file: cli.File, path: Text?, Show)        // print the tree in force on a day
  | get(file: cli.File, path: Text, Show)          // print just the value in force at a path
  | changes(file: cli.File, path: Text?, Changes)  // list the changes in force between two days
  // list how enactments revised one day's values
  | revisions(file: cli.File, path: Text?, Revisions)
  | amend(file: cli.File, path: Text, value: Text, Amend)  // insert a dated version
  | enact(file: cli.File, act: cli.File, Enact)  // insert all the provisions of an Act, or none
  | check(file: cli.File)  // check the syntax, and the band thresholds on every date

data Show {
  on: time.Date?,     // the day in force (default: today)
  known: time.Date?,  // leave out what was enacted after this day (default: today)
}

data Changes {
  start: time.Date,   // list the changes after this day
  end: time.Date,     // up to and including this day
  known: time.Date?,  // leave out what was enacted after this day (default: today)
} where start <= end, "--from is after --to"

data Revisions {
  on: time.Date,     // the day in force
  start: time.Date,  // list what was enacted after this day
  end: time.Date,    // up to and including this day
} where start <= end, "--from is after --to"

data Amend {
  effective: time.Date,  // its first day in force
  through: time.Date?,   // its last day in force, if it's temporary
  enacted: time.Date,    // the day it became known
  cite: Text?,           // the law that makes it
  new: Bool,             // allow a PATH that isn't in the file yet
  dry_run: Bool,         // print the amended file, and don't save it
} where effective <= (through else effective), "--through is before --from"

data Enact {
  dry_run: Bool,  // print the amended file, and don't save it
}

Command is cli.Cli

Enact is cli.Cli

Amend is cli.Cli {
  effective as "--from DATE", through as "--through DATE", enacted as "--enacted DATE"
}

Show is cli.Cli { on as "--on DATE", known as "--known DATE" }

Changes is cli.Cli {
  start as "--from DATE", end as "--to DATE", known as "--known DATE"
}

Revisions is cli.Cli {
  on as "--on DATE", start as "--from DATE", end as "--to DATE"
}

// The file, or what was asked of it, breaks a rule.
type Refused { message: Text }

// An Act is refused, and the message points into it.
type BadAct { message: Text }

// Nothing but an amendment writes to a file.
claim never uses files except [files.read, save_amendment]

fn day_or_today(given: time.Date?) -> Day {
  (given else zone.local(system.time_zone()).to_local(Clock.now()).date).day_number()
}

fn load(file: cli.File) -> List<Parameter> {
  parameters = syntax.parse(io.read_text(file.path()))
  bands.check(parameters)
  parameters
}

fn ask(file: cli.File, path: Text?, query: Query) -> Text {
  names: List<Text> = if path is some(dotted) { syntax.split_path(dotted) } else { [] }
  query.answer(load(file), names) else fail unknown_path(names, query.known())
}

fn unknown_path(names: [Text], known: Day) -> Refused {
  Refused { message: "nothing is named {names.join(".")}, as known on {day_text(known)}" }
}

fn get_value(file: cli.File, path: Str, at: AsOf) -> Text {
  claim never uses files except [files.read]

  names = syntax.split_path(path)
  no_value = "{path} has no value on {day_text(at.day)}"
  match lookup.find(load(file), names, at) {
    :value(written) => values.bare(written) + "\n"
    :unknown => fail unknown_path(names, at.known)
    :section => fail Refused { message: "{path} is a section, not a value" }
    :next_on(day) => fail Refused { message: "{no_value}; it next has one on {day_text(day)}" }
    :never_again => fail Refused { message: "{no_value}, nor on any later day" }
  }
}

fn Show.as_of(self) -> AsOf { AsOf { day: day_or_today(@on), known: day_or_today(@known) } }

fn Changes.query(self) -> Query {
  :changes(@start.day_number(), @end.day_number(), day_or_today(@known))
}

fn Revisions.query(self) -> Query {
  :revisions(@start.day_number(), @end.day_number(), @on.day_number())
}

fn Amend.amendment(self, path: Str, value: Str) -> Amendment {
  when = Dates {
    effective: @effective.day_number(),
    through: @through?.day_number(),
    enacted: @enacted.day_number(),
  }

  Amendment {
    path: syntax.split_path(path),
    value,
    dates: when,
    citation: @cite,
    may_add_names: @new,
  }
}

// Returns what it saved.
fn save_amendment<E>(file: Path, change: readonly fn(Str) -> Amended fails E) -> Amended {
  var saved: Amended? = none
  io.update(file, found => {
    contents = found else fail io.error(file, :missing)
    source = contents.utf8() else fail io.error(file, :not_utf8)
    amended = change(source)
    updated = copy amended.text.bytes
    saved = amended
    updated
  })

  saved else panic("a file that was updated has been amended")
}

fn warn(found: [Warning], about: Str = "") {
  for warning in found { io.print_error("taxparams: warning: {about}{warning}") }
}

fn list_taken_over(amended: Amended) {
  for taken in amended.taken_over {
    io.print_error("taxparams: took over {render.address(taken)}")
  }
}

fn amend_file(file: Path, amendment: Amendment, is_dry_run: Bool) -> Text {
  claim if is_dry_run { io.update never called }

  amended = if is_dry_run {
    amend.amend(io.read_text(file), amendment)
  } else {
    save_amendment(file, source => amend.amend(source, amendment))
  }

  list_taken_over(amended)
  warn(warnings.find(amended.after, amendment.address(), amended.taken_over))
  warn(warnings.unchecked_thresholds(amended.after, earlier: amended.before))
  if is_dry_run { return amended.text }
  "amended {render.address(amendment.address())}\n"
}

fn enact_file(file: Path, given: Act, is_dry_run: Bool) -> Text {
  claim if is_dry_run { io.update never called }

  // One save has all of the Act, so an interruption can't leave a part of it.
  claim io.update.calls.size <= 1

  amended = if is_dry_run {
    enact.record(io.read_text(file), given)
  } else {
    save_amendment(file, source => enact.record(source, given))
  }

  list_taken_over(amended)
  found = warnings.for_act(amended.after, given.addresses())
  for address in given.addresses() { warn(found[address], about: "{render.address(address)}: ") }
  warn(warnings.unchecked_thresholds(amended.after, earlier: amended.before))
  if is_dry_run { return amended.text }
  given.addresses()
    .map(address => {
      outcome = if amended.already_recorded.has(address) { "already recorded" } else { "amended" }
      "{outcome} {render.address(address)}\n"
    })
    .join("")
}

fn enact_from(file: cli.File, act_file: cli.File, is_dry_run: Bool) -> Text {
  name = act_file.text()
  given = act.parse(io.read_text(act_file.path())) catch scan.ParseError(e) {
    fail BadAct { message: located(name, e) }
  }

  enact_file(file.path(), given, is_dry_run) catch enact.Unplaced(e) {
    lines = e.faults.map(fault => "\n{name}:{fault.line}: {fault.path.join(".")}: {fault.reason}")
    fail BadAct { message: "{file.text()} wasn't amended:{lines.join("")}" }
  }
}

fn located(name: Str, error: scan.ParseError) -> Text {
  "{name}:{error.line}:{error.column}: {error.message}"
}

// Returns what to print.
fn Command.run(self) -> Text {
  match self {
    :show(file, path, options) => ask(file, path, :show(options.as_of()))
    :get(file, path, options) => get_value(file, path, options.as_of())
    :changes(file, path, options) => ask(file, path, options.query())
    :revisions(file, path, options) => ask(file, path, options.query())
    :amend(file, path, value, options) =>
      amend_file(file.path(), options.amendment(path, value), options.dry_run)
    :enact(file, act_file, options) => enact_from(file, act_file, options.dry_run)
    :check(file) => {
      warn(warnings.unchecked_thresholds(load(file)))
      "ok\n"
    }
  }
}

fn Command.file_name(self) -> Text {
  match self {
    :show(file, _, _) | :changes(file, _, _) | :revisions(file, _, _) | :check(file) => file.text()
    :get(file, _, _) | :amend(file, _, _, _) | :enact(file, _, _) => file.text()
  }
}

fn report(exit_code: u8, message: Str) -> u8 {
  io.print_error("taxparams: {message}")
  exit_code
}

fn main() -> u8 {
  command = cli.read<Command>("taxparams", reject_repeats: true) catch e { return cli.report(e) }
  output = command.run() catch failure {
    name = command.file_name()
    return match failure {
      scan.ParseError(e) => report(1, located(name, e))
      bands.BadTable(e) => report(1, "{name}: {e}")
      amend.Refusal(e) => report(1, "{name} wasn't amended: {e.reason}")
      Refused(e) => report(1, "{name}: {e.message}")
      BadAct(e) => report(1, e.message)
      io.Error(e) => report(2, "{e.unquoted()}")
      zone.UnknownZone(e) => report(2, "{e}")
    }
  }

  io.with_stdout(add => add(output)) catch e { return report(3, "the output is incomplete: {e}") }

  0
}
