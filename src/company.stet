// The two sides of the merger.
import ./policy { Policy }

// `settings` make the single calculation reproduce the company's old function.
pub table Company | title: Str | settings: Policy {
  alder           | "Alder"    | policy.alder
  birch           | "Birch"    | policy.birch
}
