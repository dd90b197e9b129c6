// Checks the customer and the exchange that each core is entered for. A core with a slip in either
// would match nothing, and its own exchange would be billed outright.

import ./books { Book }
import ./cores { Core }
import ./ledgers { Ledger }
import ./names

// An older ledger may have a name with an invisible character at one end, which a book can't.
pub spec fn is_on_record(customer: Str, book: Book, ledger: Ledger) -> Bool {
  (any _, exchange in book.exchanges { exchange.customer == customer })
    or any _, bill in ledger.bills { names.trim(bill.customer) == customer }
}

// Says that a core's customer is on record, and that any exchange that it names is that customer's
// in the book, or has been billed and has left the book.
pub spec fn is_well_filed(core: Core, book: Book, ledger: Ledger) -> Bool {
  is_on_record(core.customer, book, ledger)
    and if core.exchange is some(named) {
      if book.exchanges.get(named) is some(exchange) {
        exchange.customer == core.customer
      } else {
        ledger.bills.has(named)
      }
    }
}
