// The lots, limits and forms that the tests of several modules share.
import ./application { Applicant }
import ./fence { Run }
import ./limits { LimitsInUse }
import ./lot { Driveway, Lot }
import ./model { Job }
import ./plan { Plan }
import ./revision { Form }

pub const driveway = Driveway { side: :south, offset: 60 * 12, width: 12 * 12 }

// The lot in README.md's example.
pub const corner_lot = Lot { width: 100 * 12, depth: 150 * 12, streets: [:south, :west], driveway }

// The village's own limits, whose figures equal the samples.
pub const village_limits = LimitsInUse.village(limits.sample)

pub fn plan_for(job: Job) -> Plan {
  Plan.of(job.site, job.runs, LimitsInUse.village(job.village))
}

// The fence is 1' long and 4' high, in a street corner, under the village's own limits.
pub fn form_for(name: Str) -> Form {
  site = Lot { width: 120, depth: 120, streets: [:south, :west] }
  run = Run { east: 0, north: 0, bearing: 90, length: 12, height: 48, openness: 0 }
  proposal = Plan.of(site, [run], village_limits)
  Form { applicant: Applicant { name }, proposal }
}
