// The command. It tests the single calculation against both old functions, and then uses it to
// compare a common policy with each company's old rules.
import cli
import glue
import io
import ./agreement
import ./company { Company }
import ./comparison
import ./customers { Customer, Id }
import ./export
import ./made_up_customers
import ./policy { DayCount, Policy, Rounding, Timing }
import ./report
import ./roster { Roster }
import ./spreadsheet

const default_year = 2026
const default_count = 1000
const default_seed = 1

// Shows who would pay more if two merging companies prorated plan changes in the same way.
data Options {
  histories: cli.File?,  // take the customers from this CSV export, in place of making them up
  year: Year?,  // the year to bill from --histories (2026 by default)
  customers: Count?,  // how many customers to make up for each company (1000 by default)
  seed: Int?,  // another seed makes up other customers (1 by default)
  top: Size = 5,  // how many of the largest increases to list for each company
  show: Id?,  // print one customer's bills, such as alder-12, in place of the comparison
  csv: Bool,  // print a CSV row for each customer, in place of the comparison
  days: DayCount = policy.common.days,  // how to count a month's days
  upgrades: Timing = policy.common.upgrades,  // when an upgrade takes effect
  downgrades: Timing = policy.common.downgrades,  // when a downgrade takes effect
  rounding: Rounding = policy.common.rounding,  // what to round to a whole cent
}
  where histories is none or seed is none, "--seed can't be used with --histories",
    histories is none or customers is none, "--customers can't be used with --histories",
    histories is not none or year is none, "--year needs --histories",
    not csv or show is none, "--show can't be used with --csv"

Options is cli.Cli {
  show as "--show ID",
  days as "--days",
  upgrades as "--upgrades",
  downgrades as "--downgrades",
  rounding as "--rounding"
}

// This spells out the range of a Size, since --help would give both minimums for `Size where …`.
type Count = Int where 1 <= it <= 1 << 56
type Year = Int where 1900 <= it <= 9999

// --show names somebody who isn't among the file's customers for that year.
data NotBilled { year: Int }

fn Options.roster(self) -> Roster {
  claim if succeeds and @histories is none {
    result == :made_up(@seed else default_seed, @customers else default_count)
  }

  // The customers come from all that the file holds, and from the year that was asked for.
  claim if succeeds and @histories is not none {
    any io.read(_, _) returned contents {
      any export.read(parsed) returned rows {
        parsed == contents and result == Roster.of_export(rows, @year else default_year)
      }
    }
  }

  file = @histories else return :made_up(@seed else default_seed, @customers else default_count)
  Roster.of_export(export.read(io.read(file.path())), @year else default_year)
}

fn Options.proposed(self) -> Policy {
  Policy { days: @days, upgrades: @upgrades, downgrades: @downgrades, rounding: @rounding }
}

fn run(options: Options) -> Text {
  // Each company gets a section. The claims below say what each step is given, and when.
  claim if succeeds and options.show is none and not options.csv {
    every company: Company { report.side(company: company) returned _ }
  }

  roster = options.roster()
  shown = options.show.map(id => customer_to_show(id, roster))

  // The old bills come from the compatibility settings, so they mean nothing unless this passes.
  tested = agreement.check_all(roster)
  proposed = options.proposed()
  if options.csv { return spreadsheet.of(roster, proposed) }

  title = if proposed == policy.common { "Common policy" } else { "Trial policy" }
  var sections: List<Text> = [report.preamble(tested, roster), report.rules(title, proposed)]

  if shown is some(customer) {
    sections.push(report.statement(customer, proposed))
  } else {
    for company in Company.all {
      outcomes = comparison.outcomes(company, roster, proposed)
      sections.push(report.side(company, roster.year(), outcomes, options.top))
    }
  }

  sections.join("\n")
}

fn customer_to_show(id: Id, roster: Roster) -> Customer {
  if roster.find(id) is some(index) { return roster.customer(id.company, index) }

  if roster is :real(billed) { fail NotBilled { year: billed.year } }
  if made_up_customers.number_of(id) is none { fail cli.invalid("prorate", "--show isn't valid") }
  fail cli.invalid("prorate", "--show names a customer beyond --customers")
}

fn main() -> u8 {
  options = cli.read<Options>("prorate") catch e { return cli.report(e) }
  output = run(options) catch e {
    return match e {
      cli.Error(error) => cli.report(error)
      io.Error(error) => stop(2, ["{error}"])
      export.Refused(refused) => stop(2, refused.bad_lines.map(bad => "{bad}"))
      NotBilled(missing) => stop(2, ["--show names somebody who isn't billed in {missing.year}"])
      agreement.Mismatch(mismatch) => stop(1, [mismatch.explanation()])
      agreement.Withheld(withheld) => stop(1, [withheld.explanation()])
      glue.LibraryError(error) => stop(1, ["an old function failed: {error.message}"])
    }
  }

  io.write_stdout(output) catch e {
    return io.report(3, "prorate: the output is incomplete: {e}")
  }

  0
}

fn stop(exit_code: u8, reasons: [Text]) -> u8 {
  for reason in reasons { io.print_error("prorate: {reason}") }
  exit_code
}

// The rest of this file is about every run, whichever function makes the calls. First, nothing
// comes before the check against Python. Each of these claims covers a different step.

// Every customer's totals come from `Outcome.of`, so nobody is compared until both settings have
// matched on their own history.
claim before comparison.Outcome.of(customer, _) { agreement.has_agreed_on(customer.history) }

// A CSV row and a statement have more than those totals, and could be made without them. A
// statement is about one customer, but it still waits for everyone else's check.
claim before spreadsheet.row(customer, _) { agreement.has_agreed_on(customer.history) }

claim before report.statement(customer, _) {
  agreement.has_agreed_on(customer.history) and agreement.check_all returned _
}

// The report counts the histories that were checked, so it has to compare that same roster.
claim before comparison.outcomes(_, roster, _) { agreement.check_all(roster) returned _ }

// Whatever the text is, even one about nobody, it isn't written until the whole check has passed.
claim before io.write_stdout(_) { agreement.check_all returned _ }

// Second, the comparison, --csv and --show get the customers and the policy that the options chose.

claim before comparison.outcomes(_, roster, settings) { were_chosen(roster, settings) }
claim before spreadsheet.of(roster, settings) { were_chosen(roster, settings) }

claim before report.statement(customer, settings) {
  any cli.read<Options>(_, _, _, _, _) returned options {
    options.show is some(id)
      and any Options.roster(_) returned roster {
        roster.find(id) is some(index) and customer == roster.customer(id.company, index)
      }
      and options.has_chosen(settings)
  }
}

// A company's section is made from all of its own outcomes, for the year and the --top that were
// chosen.
claim before report.side(company, year, outcomes, top) {
  any cli.read<Options>(_, _, _, _, _) returned options { top == options.top }
    and comparison.outcomes(company: company) returned outcomes
    and any Options.roster(_) returned roster { year == roster.year() }
}

spec fn were_chosen(roster: Roster, settings: Policy) -> Bool {
  any cli.read<Options>(_, _, _, _, _) returned options {
    Options.roster(options) returned roster and options.has_chosen(settings)
  }
}

spec fn Options.has_chosen(self, settings: Policy) -> Bool {
  settings.days == @days
    and settings.rounding == @rounding
    and settings.upgrades == @upgrades
    and settings.downgrades == @downgrades
}
