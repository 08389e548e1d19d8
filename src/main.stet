// The command. It tests the single calculation against both old functions, and then uses it to
// compare a common policy with each company's old rules.
import cli
import glue
import io
import ./agreement
import ./company { Company }
import ./comparison
import ./customers { Id }
import ./policy { DayCount, Policy, Rounding, Timing }
import ./report
import ./roster { Roster }

// Nobody is compared or shown until both settings have matched Python on their own history.
claim before comparison.Outcome.of(customer, _) { agreement.has_agreed_on(customer.history) }
claim before report.statement(customer, _) { agreement.has_agreed_on(customer.history) }

// Shows who would pay more if two merging companies prorated plan changes in the same way.
data Options {
  customers: Count = 1000,  // how many customers to make up for each company
  seed: Int = 1,  // another seed makes up other customers
  top: Size = 5,  // how many of the largest increases to list for each company
  show: Id?,  // print one customer's bills, such as alder-12, in place of the comparison
  days: DayCount = policy.common.days,  // how to count a month's days
  upgrades: Timing = policy.common.upgrades,  // when an upgrade takes effect
  downgrades: Timing = policy.common.downgrades,  // when a downgrade takes effect
  rounding: Rounding = policy.common.rounding,  // what to round to a whole cent
}
  where if show is some(id) { id.number() is not none } else { true }, "--show isn't valid",
    if show?.number() is some(number) { number <= customers } else { true },
    "--show names a customer beyond --customers"

Options is cli.Cli {
  show as "--show ID",
  days as "--days",
  upgrades as "--upgrades",
  downgrades as "--downgrades",
  rounding as "--rounding"
}

// This spells out the range of a Size, since --help would give both minimums for `Size where …`.
type Count = Int where 1 <= it <= 1 << 56

fn Options.proposed(self) -> Policy {
  Policy { days: @days, upgrades: @upgrades, downgrades: @downgrades, rounding: @rounding }
}

spec fn Options.has_chosen(self, settings: Policy) -> Bool {
  settings.days == @days
    and settings.rounding == @rounding
    and settings.upgrades == @upgrades
    and settings.downgrades == @downgrades
}

fn run(options: Options) -> Text {
  // The comparison takes the old bills from the compatibility settings, so it means nothing unless
  // they agree with Python on these same customers.
  claim before comparison.outcomes(_, compared, _) { agreement.check_all(compared) returned _ }

  claim before report.statement(_, _) { agreement.check_all returned _ }

  // The customers and the policy are the ones that the options chose.
  claim before report.statement(customer, settings) {
    options.show is some(id)
      and id.number() is some(number)
      and customer == customers.made_up(options.seed, id.company, number)
      and options.has_chosen(settings)
  }

  claim before comparison.outcomes(_, compared, settings) {
    compared == :made_up(options.seed, options.customers) and options.has_chosen(settings)
  }

  // Each company gets a section, which is made from all of its own outcomes.
  claim if succeeds and options.show is none {
    every company: Company { report.side(company: company) returned _ }
  }

  claim before report.side(company, _, outcomes, top) {
    top == options.top and comparison.outcomes(company: company) returned outcomes
  }

  roster = Roster.made_up(options.seed, options.customers)
  tested = agreement.check_all(roster)
  proposed = options.proposed()
  title = if proposed == policy.common { "Common policy" } else { "Trial policy" }
  var sections: List<Text> = [report.preamble(tested, roster), report.rules(title, proposed)]

  if options.show is some(id) {
    index = roster.find(id) else panic("the options were checked")
    sections.push(report.statement(roster.customer(id.company, index), proposed))
  } else {
    for company in Company.all {
      outcomes = comparison.outcomes(company, roster, proposed)
      sections.push(report.side(company, roster.year(), outcomes, options.top))
    }
  }

  sections.join("\n")
}

fn main() -> u8 {
  options = cli.read<Options>("prorate") catch e { return cli.report(e) }
  output = run(options) catch e {
    io.print_error(match e {
      agreement.Mismatch(mismatch) => "prorate: {mismatch.explanation()}"
      agreement.Withheld(withheld) => "prorate: {withheld.explanation()}"
      glue.LibraryError(error) => "prorate: an old function failed: {error.message}"
    })

    return 1
  }

  io.write_stdout(output) catch e {
    return io.report(3, "prorate: the output is incomplete: {e}")
  }

  0
}
