// Text that several tests expect. It's written out, and not made by src/report, so that they check
// it too.

pub fn matched_on(count: Str) -> Text {
  "Both settings match their old Python functions to the cent on {count} histories."
}

pub const common_policy = """
  Common policy: real days, each bill rounded once,
    upgrades from the next day, downgrades from the next month.
  """

pub const alder_rules = """
  Old rules: thirty-day months, each credit and charge rounded,
    upgrades at once, downgrades at once.
  """

pub const birch_rules = """
  Old rules: real days, daily rates rounded down,
    upgrades at once, downgrades from the next month.
  """

// The policy and the bills in a statement, for somebody who goes from Basic to Pro on April 16.
pub fn upgrade_in_april(year: Int) -> Text {
  """

    {common_policy}

    alder-a upgrades, and starts on Basic ($10.00).
    {alder_rules}

    Month        Old      New  Change
    {year}-01   $10.00   $10.00   $0.00
    {year}-02   $10.00   $10.00   $0.00
    {year}-03   $10.00   $10.00   $0.00
    {year}-04   $25.00   $24.00  -$1.00
    {year}-05   $40.00   $40.00   $0.00
    {year}-06   $40.00   $40.00   $0.00
    {year}-07   $40.00   $40.00   $0.00
    {year}-08   $40.00   $40.00   $0.00
    {year}-09   $40.00   $40.00   $0.00
    {year}-10   $40.00   $40.00   $0.00
    {year}-11   $40.00   $40.00   $0.00
    {year}-12   $40.00   $40.00   $0.00
    Total    $375.00  $374.00  -$1.00

    """
}
