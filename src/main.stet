// The command. It tests the single calculation against both old functions.
import cli
import glue
import io
import ./agreement

// Tests one proration calculation against two companies' old Python functions.
data Options {
  customers: Count = 1000,  // how many customers to make up for each company
  seed: Int = 1,            // another seed makes up other customers
}

Options is cli.Cli

type Count = Int where it >= 1

fn run(options: Options) -> Text {
  tested = agreement.check_all(options.seed, options.customers)
  "Both settings match their old Python functions to the cent on {tested.with_commas()} histories.\n"
}

fn main() -> u8 {
  options = cli.read<Options>("prorate") catch e { return cli.report(e) }
  output = run(options) catch e {
    io.print_error(match e {
      agreement.Mismatch(mismatch) => "prorate: {mismatch.explanation()}"
      glue.LibraryError(error) => "prorate: an old function failed: {error.message}"
    })

    return 1
  }

  io.write_stdout(output) catch e {
    return io.report(3, "prorate: the output is incomplete: {e}")
  }

  0
}
