// Runs the timed checks one after another, so that they don't slow each other.
import ./failed_bank
import ./planning_time
import ./stranded_pages
import ./untested_faults

fn main() {
  failed_bank.check()
  stranded_pages.check()
  untested_faults.check()
  planning_time.check()
}
