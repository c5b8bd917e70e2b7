// One tanker's running account of liters, from its driver's reports.
import server/store
import ./units { Liters }

pub type Ledger {
  pub readonly collected: Int = 0,
  pub readonly delivered: Int = 0,
  pub readonly aboard: Liters = 0,
}
  claim @collected == @delivered + @aboard

pub Ledger is store.Row

pub fn Ledger.new() -> Ledger { Ledger {} }

// Adds to the two totals. An amount is negative when a report is withdrawn. Returns false if the
// tanker would then hold less than nothing, or more than it can.
pub fn Ledger.record(edit self, collected: Int, delivered: Int, capacity: Liters) -> Bool {
  claim result == (0 <= old @aboard + collected - delivered <= capacity)
  claim if result {
    @collected == old @collected + collected and @delivered == old @delivered + delivered
  } else {
    identical(self, old self)
  }

  aboard = @aboard + collected - delivered
  if aboard < 0 or aboard > capacity { return false }
  @collected += collected
  @delivered += delivered
  @aboard = aboard
  true
}
