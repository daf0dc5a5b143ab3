// Shows the report in the user's pager.
import user
import ./report { Report }
import ./stops { Stop }

const pager_batch_bytes = 32 * 1024

// The report is written only as fast as the pager reads it, and quitting the pager stops it.
pub fn page(findings: Report) {
  user.any_pager(add => {
    var pending = List<u8>()
    findings.write(piece => {
      pending.extend(piece)
      if pending.size >= pager_batch_bytes {
        add(pending)
        pending.clear()
      }
    })

    add(pending)
  }) catch e {
    fail Stop.for_lost_report("couldn't show the report: {e}")
  }
}
