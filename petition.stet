// Steadies the signature rates of small districts, and finds where a petition is strong.

import ./src/region { Districts, DistrictsProblem, Region }
import ./src/smoothing { smoothed_rate }

pub type Problem = districts(DistrictsProblem) | wrong_output_size

Problem is Shown {
  fn text(self) -> Text {
    match self {
      :districts(problem) => problem.text()
      :wrong_output_size => "the array to fill must have one entry for each district"
    }
  }
}

// Says what's wrong, for the host's error.
export fn describe(problem: Problem) -> Text { problem.text() }

// Fills `rates` with each district's smoothed rate, in signatures per person.
export fn smooth_rates(districts: Districts, edit rates: [F64]) fails Problem {
  region = checked_region(districts, rates.size)
  for district in 0..rates.size { rates[district] = smoothed_rate(region, district) }
}

fn checked_region(districts: Districts, output_size: Size) -> Region fails Problem {
  region = Region(districts) catch problem { fail :districts(problem) }
  if output_size != region.size() { fail :wrong_output_size }
  region
}
