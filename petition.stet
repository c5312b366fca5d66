// Steadies the signature rates of small districts, and finds where a petition is strong.

import ./src/clusters {
  Cluster, Options, are_the_strongest, have_exact_p_values, leaves_none_out,
  misses_no_strong_district, numbers_match, scan, yields_only_to_stronger,
}
import ./src/growth { growth_from }
import ./src/joining { join_parts, joins_all_that_fit }
import ./src/region { Districts, DistrictsProblem, Region, are_valid_usual, counted_usual }
import ./src/score { is_ceiling_safe, max_least_excess }
import ./src/smoothing { is_smoothed, neighborhood_is_the_callers, smoothed_rate }
import ./src/totals { total_of }

pub type Problem =
  | districts(DistrictsProblem)
  | wrong_output_size
  | bad_population_limit
  | bad_significance
  | too_few_reallocations
  | bad_least_excess
  | nobody_fits

Problem is Shown {
  fn text(self) -> Text {
    match self {
      :districts(problem) => problem.text()
      :wrong_output_size => "the array to fill must have one entry for each district"
      :bad_population_limit => "the population limit must be at least 1"
      :bad_significance => "the significance must be above 0 and at most 1"
      :too_few_reallocations => "there are too few reallocations to reach that significance"
      :bad_least_excess => "the least excess must be from 0 to {max_least_excess} percent"
      :nobody_fits => "no district with people fits the population limit"
    }
  }
}

// Says what's wrong, for the host's error.
export fn describe(problem: Problem) -> Text { problem.text() }

// Fills `rates` with each district's smoothed rate, in signatures per person.
export fn smooth_rates(districts: Districts, edit rates: [F64]) fails Problem uses nothing {
  claim never panics
  claim succeeds == (districts.is_valid() and rates.size == districts.populations.size)
  claim if fails { identical(rates, old rates) }
  claim if succeeds {
    every district, rate in rates { is_smoothed(rate, districts, district) }
  }

  region = checked_region(districts, [], rates.size)
  for district in 0..rates.size {
    invariant every done in 0..district { is_smoothed(rates[done], districts, done) }

    proof neighborhood_is_the_callers(region, districts, district, region.signatures)
    proof neighborhood_is_the_callers(region, districts, district, region.populations)
    rates[district] = smoothed_rate(region, district)
  }
}

// Returns the clusters, strongest first. Fills `cluster_numbers` with 1 for the districts of the
// first, 2 for those of the second and so on, and with 0 for the rest.
//
// `usual_signatures` says how much each district usually signs, and takes the place of people in
// what's expected. An empty list means that none are given.
//
// With `join_touching`, the clusters that the scan finds are parts, and those that touch are
// reported as one, as far as the population limit allows.
export fn find_clusters(
  districts: Districts,
  options: Options,
  edit cluster_numbers: [Int],
  usual_signatures: [Int] = [],
  join_touching: Bool = false,
) -> List<Cluster> fails Problem uses nothing {
  claim succeeds
    == (districts.is_valid()
      and are_valid_usual(usual_signatures, districts.populations)
      and cluster_numbers.size == districts.populations.size
      and are_valid(options)
      and not fits_nobody(options.population_limit, districts.populations))
  claim if fails { cluster_numbers == old cluster_numbers }
  claim if succeeds {
    every cluster in result {
      cluster.is_sound(Region(districts, usual_signatures), options)
    }
  }

  // No cluster is milder than was asked for, going by the caller's arrays alone.
  claim if succeeds {
    every cluster in result {
      is_as_sharp_as_asked(cluster.districts, districts, usual_signatures, options.least_excess)
    }
  }

  // "No clusters" is a finding: unless the map has no people, some of them are in a candidate.
  claim if succeeds and districts.populations.sum() > 0 {
    any district, people in districts.populations {
      people > 0
        and growth_from(Region(districts, usual_signatures), district, options.population_limit)
          .has(district)
    }
  }

  // Each cluster's figures come from its districts, and it's the strongest candidate that's left.
  claim if succeeds and not join_touching {
    are_the_strongest(Region(districts, usual_signatures), options, result)
  }

  // The p-values count the reallocations, and the clusters go on until chance explains the rest.
  claim if succeeds and not join_touching and is_ceiling_safe(Region(districts, usual_signatures)) {
    have_exact_p_values(Region(districts, usual_signatures), options, result)
      and leaves_none_out(Region(districts, usual_signatures), options, result)
      and yields_only_to_stronger(Region(districts, usual_signatures), options, result)
  }

  claim if succeeds and is_ceiling_safe(Region(districts, usual_signatures)) {
    misses_no_strong_district(Region(districts, usual_signatures), options, cluster_numbers)
  }

  // proved.stet says how joined clusters follow from their parts.
  claim if succeeds and join_touching {
    joins_all_that_fit(Region(districts, usual_signatures), options, result)
      and every cluster in result {
        cluster.has_its_share_expected(Region(districts, usual_signatures))
      }
  }

  claim if succeeds { numbers_match(cluster_numbers, result) }

  // No district is in two clusters.
  claim if succeeds {
    every at, cluster in result {
      every earlier in 0..at {
        every district in cluster.districts { not result[earlier].districts.has(district) }
      }
    }
  }

  region = checked_region(districts, usual_signatures, cluster_numbers.size)
  check_options(options)
  check_somebody_fits(region, options.population_limit)
  parts = scan(region, options)

  // The claims name the region by its input. Without these steps, their search is long.
  prove identical(region, Region(districts, usual_signatures))
  prove is_ceiling_safe(region) == is_ceiling_safe(Region(districts, usual_signatures))
  prove are_the_strongest(region, options, parts.clusters)
    == are_the_strongest(Region(districts, usual_signatures), options, parts.clusters)
  prove have_exact_p_values(region, options, parts.clusters)
    == have_exact_p_values(Region(districts, usual_signatures), options, parts.clusters)

  findings = if join_touching { join_parts(region, options, parts) } else { parts }
  cluster_numbers.copy_from(findings.numbers)
  findings.clusters
}

// The group's share of the petition is above its share of the usual signatures, and by at least
// this percentage.
spec fn is_as_sharp_as_asked(
  group: [Int],
  districts: Districts,
  given: [Int],
  percent: Int,
) -> Bool {
  counted = counted_usual(given, districts.populations)
  seen = total_of(districts.signatures, group) * counted.sum()
  expected = districts.signatures.sum() * total_of(counted, group)
  seen > expected and 100 * (seen - expected) >= percent * expected
}

// One person fits, the smallest p-value is significant, and the least excess is in range.
spec fn are_valid(options: Options) -> Bool {
  options.population_limit >= 1
    and options.reallocations >= 1
    and 1.0 / (F64(options.reallocations) + 1.0) <= options.significance <= 1.0
    and 0 <= options.least_excess <= 1_000_000
}

fn check_options(options: Options) fails Problem {
  if options.population_limit < 1 { fail :bad_population_limit }
  if not (0.0 < options.significance <= 1.0) { fail :bad_significance }

  // If even the smallest p-value is too large, "no clusters" would say nothing about the petition.
  if options.reallocations < 1 or 1.0 / (F64(options.reallocations) + 1.0) > options.significance {
    fail :too_few_reallocations
  }

  if not (0 <= options.least_excess <= max_least_excess) { fail :bad_least_excess }
}

// The map has people, and every district that has people is over the limit.
spec fn fits_nobody(population_limit: Int, populations: [Int]) -> Bool {
  populations.sum() > 0 and every people in populations { people == 0 or people > population_limit }
}

// If nobody would be looked at, "no clusters" would say nothing about the petition.
fn check_somebody_fits(region: Region, population_limit: Int) fails Problem {
  if region.total_population == 0 { return }
  if not region.populations.any(people => 0 < people <= population_limit) { fail :nobody_fits }
}

fn checked_region(districts: Districts, usual_signatures: [Int], output_size: Size) -> Region
    fails Problem {
  region = Region(districts, usual_signatures) catch problem { fail :districts(problem) }
  if output_size != region.size() { fail :wrong_output_size }
  region
}
