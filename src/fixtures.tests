// Helpers that the tests share.
import ./costs { Total }
import ./ladder { Rung }
import ./quality { PerStream, full_quality }

// Rungs for a test that only looks at their totals.
pub fn rungs_costing(totals: [Total]) -> List<Rung> {
  call = full_quality(PerStream { voices: 1, speaker: 0, thumbnails: 0, screen: 0 })
  totals.map(total => Rung { call, total })
}
