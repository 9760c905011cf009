// Forms for other tests to save.
import ./application { Applicant }
import ./fence { Run }
import ./limits
import ./lot { Lot }
import ./plan { Plan }
import ./revision { Draft }

// The fence is 1' long and 4' high, in a street corner, under the village's own limits.
pub fn draft_for(name: Str) -> Draft {
  site = Lot { width: 120, depth: 120, streets: [:south, :west] }
  run = Run { east: 0, north: 0, bearing: 90, length: 12, height: 48, openness: 0 }
  proposal = Plan.of(site, [run], limits.sample)
  Draft { applicant: Applicant { name }, proposal, has_sample_limits: false }
}
