// Forms for other tests to save.
import ./application { Applicant }
import ./fence { Run }
import ./limits
import ./lot { Lot }
import ./plan { Plan }
import ./revision { Draft }

// The fence is 1' long and 4' high, in a street corner, under the village's own limits.
pub fn draft_for(name: Str) -> Draft {
  var proposal = Plan.new(Lot { width: 120, depth: 120, streets: [:south, :west] }, limits.sample)
  run = Run { east: 0, north: 0, bearing: 90, length: 12, height: 48, openness: 0 }
  proposal.put_run(0, run) catch _ { panic("the run is on the lot") }
  Draft { applicant: Applicant { name }, proposal, has_sample_limits: false }
}
