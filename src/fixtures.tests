// Helpers that the tests share.
import json
import ./costs { Total }
import ./ladder { Rung }
import ./quality { PerStream, full_quality }

// The sample, as the program saved it when every level was high, medium or low.
pub const old_sample: Text = json.pretty(old_sample_lines.utf8_lossy()) + "\n"
const old_sample_lines: [u8] = embed "old_sample.json"

// Rungs for a test that only looks at their totals.
pub fn rungs_costing(totals: [Total]) -> List<Rung> {
  call = full_quality(PerStream { voices: 1, speaker: 0, thumbnails: 0, screen: 0 })
  totals.map(total => Rung { call, total })
}
