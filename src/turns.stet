// Changes to the catalog take turns, across all copies of the server. So each sees what was saved
// before it, what it checks is still true when it commits, and it never loses to another.
import error
import tasks
import server/db { Tx }
import server/http { Input, Reply }
import server/marks
import server/slots
import server/verbs { Route, Verbs }
import ./access { Cataloger }

// A change has a request's usual 30 seconds once it's its turn, so one that's stuck soon gives way.
const longest_turn = 31s  // This includes a second in `wait_for_turn`.
const longest_wait = 30m

// Shows that it's a cataloger's turn. Only this module makes one.
pub check Turn {}

// Adds a route whose handler is one transaction, which is rolled back if it fails.
pub fn change<A: Copy + record of Input, R: Reply + Owned>(
  edit router: http.Router<Text>,
  route: Route<http.Writes, Text, Cataloger, A, R>,
  handler: pure fn(Turn, edit Tx, ..A) -> R fails error.Error allowing marks.InTx,
) {
  from handler

  router.with(http.Options { time_limit: longest_wait }, group => {
    group.write(route, (cataloger, ..inputs) => {
      in_turn(cataloger, (turn, tx) => handler(turn, edit tx, ..inputs))
    })
  })
}

fn in_turn<R: Owned>(
  _: Cataloger,
  make: pure fn(Turn, edit Tx) -> R fails error.Error allowing marks.InTx,
) -> R {
  // This server's changes wait here, so that they don't hold the connections that searches need.
  slots.run_when_free(
    "catalog",
    () => 1,
    longest_wait,
    () => loop {
      // A serializable transaction wouldn't see what was saved while it waited for another server.
      made = tasks.limit_waits(longest_turn, () => db.read_committed(tx => {
        if tx.execute_one<Bool>("select wait_for_turn()") != true { return none }
        some(make(Turn {}, edit tx))
      }))

      if take made is some(reply) { return reply }
    },
  ) else fail error.unavailable()
}
