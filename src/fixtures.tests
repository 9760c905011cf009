// A lot and a form that the tests of several modules share.
import ./application { Applicant }
import ./fence { Run }
import ./limits
import ./lot { Driveway, Lot }
import ./plan { Plan }
import ./revision { Form }

pub const driveway = Driveway { side: :south, offset: 60 * 12, width: 12 * 12 }

// The lot in README.md's example.
pub const corner_lot = Lot { width: 100 * 12, depth: 150 * 12, streets: [:south, :west], driveway }

// The fence is 1' long and 4' high, in a street corner, under the village's own limits.
pub fn form_for(name: Str) -> Form {
  site = Lot { width: 120, depth: 120, streets: [:south, :west] }
  run = Run { east: 0, north: 0, bearing: 90, length: 12, height: 48, openness: 0 }
  proposal = Plan.of(site, [run], limits.sample)
  Form { applicant: Applicant { name }, proposal, has_sample_limits: false }
}
