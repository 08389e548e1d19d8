// The two companies' old Python functions, which are in legacy/. old_billing.py answers the port.
import glue
import ./history { History, Usd }

// Each operation returns the bill for each month of the history.
pub port OldBilling {
  alder(history: History) readonly -> List<Usd> fails glue.LibraryError
  birch(history: History) readonly -> List<Usd> fails glue.LibraryError
}
