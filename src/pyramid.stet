// Turns the sites' tallies into everything that may be published about them.
part proofs/pyramid

import ./ages { Age, Band, Bands }
import ./certainty { Certainty, Evidence, is_settled_at }
import ./heaping { Finding }
import ./needs { Need }
import ./planning { Requirement, is_counted }
import ./privacy { Cohort, Published, Threshold }
import ./redistribution { is_run_of, placed_in }
import ./tallies { Sex, Site }

pub type Pyramid {
  pub readonly published: Published,
  pub readonly sites: List<SiteQuality>,
  pub readonly requirements: List<Requirement>,
  female_grades: List<Certainty>,
  male_grades: List<Certainty>,
}
  // The published bands follow on from each other, so each age is in exactly one.
  claim @published.cohorts[0].ages.first == 0
  claim @published.cohorts[@published.cohorts.size - 1].ages.last == ages.max_age
  claim @female_grades.size == @published.cohorts.size
    and @male_grades.size == @published.cohorts.size

// How well a site's ages were recorded. A sex is none if its heaping couldn't be measured.
pub data SiteQuality { name: Text, female: Finding?, male: Finding? }

pub fn SiteQuality.heaping(self, sex: Sex) -> Finding? {
  match sex {
    :female => @female
    :male => @male
  }
}

// Returns none if the chart has to be withheld.
pub fn build(
  sites: [Site],
  asked_bands: Bands,
  threshold: Threshold,
  wanted: [Need] = [],
) -> Pyramid? {
  claim (result is none)
    == (recorded(sites, :female) < threshold or recorded(sites, :male) < threshold)
  claim if result is some(pyramid) {
    pyramid.published.threshold == threshold
      and pyramid.published.cohorts.sum(c => c.female) == recorded(sites, :female)
      and pyramid.published.cohorts.sum(c => c.male) == recorded(sites, :male)
  }

  // The top of the chart depends on the common bands alone, and not on anyone's age.
  claim if result is some(pyramid) {
    spec shown = pyramid.published.cohorts
    spec common = ages.cut_at(asked_bands, needs.cuts(wanted))
    shown[shown.size - 1].top() == max(90, common[common.size - 1].first + 10)
  }

  // A published band, or a run of them, has everyone whose row puts them there, and nobody whose
  // row rules it out, give or take two years from a round age.
  claim if result is some(pyramid) {
    spec shown = pyramid.published.cohorts
    every span: Band {
      every sex: Sex {
        if privacy.is_whole(span, shown) {
          fewest_in(span, sites, sex)
            <= privacy.people_in(span, shown, sex)
            <= most_in(span, sites, sex)
        }
      }
    }
  }

  // A figure that isn't marked as estimated is exactly what the sites recorded for those ages.
  claim if result is some(pyramid) {
    every at, cohort in pyramid.published.cohorts {
      every sex: Sex {
        if pyramid.grade(at, sex) is :counted {
          is_exact(cohort.people(sex), cohort.ages, sites, sex)
        }
      }
    }
  }

  // A figure is marked just when a broad row or a guessed age reaches across one of its band's
  // ends.
  claim if result is some(pyramid) {
    every at, cohort in pyramid.published.cohorts {
      every sex: Sex {
        (pyramid.grade(at, sex) is :counted) == is_settled_at(cohort.ages, sites, sex)
      }
    }
  }

  // A site's index is shown just when the counts behind it could be.
  claim if result is some(pyramid) {
    pyramid.sites.size == sites.size and every at, site in sites {
      every sex: Sex {
        (pyramid.sites[at].heaping(sex)?.index is not none)
          == heaping.has_no_small_count(site.rows(sex), threshold)
      }
    }
  }

  // A run of published bands has just what the sites recorded, if nothing reaches across its ends.
  claim if result is some(pyramid) {
    spec shown = pyramid.published.cohorts
    every span: Band {
      every sex: Sex {
        if privacy.is_whole(span, shown) and is_settled_at(span, sites, sex) {
          is_exact(privacy.people_in(span, shown, sex), span, sites, sex)
        }
      }
    }
  }

  // Each amount comes from its need and the published figures alone. It's counted just when nothing
  // reaches across a line at which its rates change.
  claim if result is some(pyramid) {
    spec shown = pyramid.published.cohorts
    pyramid.requirements.size == wanted.size and every at, need in wanted {
      pyramid.requirements[at].follows_from(need, shown)
        and (pyramid.requirements[at].basis is :counted)
          == (is_counted(need, shown, sites, :female) and is_counted(need, shown, sites, :male))
    }
  }

  cuts = needs.cuts(wanted)
  bands = ages.cut_at(asked_bands, cuts)
  female = common_counts(sites, :female, bands)
  male = common_counts(sites, :male, bands)
  var cohorts = List<Cohort>()
  for at, band in bands {
    invariant every done in 0..at {
      cohorts[done].ages == bands[done]
        and cohorts[done].years == bar_years(bands[done])
        and cohorts[done].female == female[done]
        and cohorts[done].male == male[done]
    }

    cohorts.push(Cohort { ages: band, years: bar_years(band), female: female[at], male: male[at] })
  }

  proof cohorts_match_counts(cohorts, bands, female, :female)
  proof cohorts_match_counts(cohorts, bands, male, :male)
  published = try privacy.publish(cohorts, threshold, cuts)
  Pyramid {
    published,
    sites: sites.map(site => quality_of(site, threshold)),
    requirements: planning.work_out(wanted, published.cohorts, sites),
    female_grades: grades(published, sites, :female),
    male_grades: grades(published, sites, :male),
  }
}

fn grades(published: Published, sites: [Site], sex: Sex) -> List<Certainty> {
  claim result.size == published.cohorts.size
  claim every at, cohort in published.cohorts {
    (result[at] is :counted) == is_settled_at(cohort.ages, sites, sex)
  }

  evidence = Evidence(sites, sex)
  published.cohorts.map(cohort => evidence.grade(cohort.ages, cohort.people(sex)))
}

fn quality_of(site: Site, threshold: Threshold) -> SiteQuality {
  SiteQuality {
    name: site.name,
    female: heaping.find(site.rows(:female), threshold),
    male: heaping.find(site.rows(:male), threshold),
  }
}

spec fn recorded(sites: [Site], sex: Sex) -> Int {
  sites.sum(site => site.rows(sex).sum(row => row.people))
}

spec fn fewest_in(span: Band, sites: [Site], sex: Sex) -> Int {
  sites.sum(site => heaping.fewest_in(span, site.rows(sex)))
}

spec fn most_in(span: Band, sites: [Site], sex: Sex) -> Int {
  sites.sum(site => heaping.most_in(span, site.rows(sex)))
}

// True if every row with people in it is wholly inside `span` or outside it, and those inside add
// up to `people`.
spec fn is_exact(people: Int, span: Band, sites: [Site], sex: Sex) -> Bool {
  people == sites.sum(site => tallies.recorded_in(span, site.rows(sex)))
    and every site in sites { tallies.divides_nobody(span, site.rows(sex)) }
}

fn common_counts(sites: [Site], sex: Sex, bands: Bands) -> List<Int> {
  claim result.size == bands.size and result.sum() == recorded(sites, sex)
  claim every span: Band {
    if is_run_of(span, bands) {
      fewest_in(span, sites, sex) <= placed_in(span, result, bands) <= most_in(span, sites, sex)
    }
  }

  claim every span: Band {
    if is_run_of(span, bands) and is_settled_at(span, sites, sex) {
      is_exact(placed_in(span, result, bands), span, sites, sex)
    }
  }

  var counts = List.filled(bands.size, 0)
  for site in sites {
    more = redistribution.redistribute(site.rows(sex), bands)
    spec before = counts
    redistribution.add_counts(edit counts, more)
    proof redistribution.placings_add(before, more, counts, bands)
  }

  counts
}

// The open band's span doesn't depend on the data, or it would give away the oldest person's age.
fn bar_years(band: Band) -> Size {
  if band.is_open() { band.years_to_fade() } else { band.width() }
}

pub fn Pyramid.total(self, sex: Sex) -> Int { @published.cohorts.sum(cohort => cohort.people(sex)) }

// How far the count for `sex` in the published cohort `at` rests on estimates.
pub fn Pyramid.grade(self, at: Size, sex: Sex) -> Certainty {
  match sex {
    :female => @female_grades[at]
    :male => @male_grades[at]
  }
}

// That count as it's shown, with its mark if it's an estimate.
pub fn Pyramid.figure(self, at: Size, sex: Sex) -> Text {
  "{@grade(at, sex).mark}{@published.cohorts[at].people(sex).with_commas()}"
}

// The chart and the table are made from a Pyramid, and it holds nothing that isn't meant to be
// shown. So two camps that agree on all of these can't be told apart. That isn't to say that a
// reader can work out nothing from them about the counts inside a merged band.
// A new field breaks this proof: before you list it here, make sure that it's safe to publish.
pub proof fn holds_only_what_is_shown(one: Pyramid, other: Pyramid) {
  spec cohorts = one.published.cohorts

  require one.published.threshold == other.published.threshold
  require cohorts.size == other.published.cohorts.size and one.sites.size == other.sites.size
  require every at, cohort in cohorts {
    spec twin = other.published.cohorts[at]
    cohort.ages == twin.ages and cohort.top() == twin.top() and every sex: Sex {
      cohort.people(sex) == twin.people(sex) and one.grade(at, sex) == other.grade(at, sex)
    }
  }

  require every at, site in one.sites {
    spec twin = other.sites[at]
    site.name == twin.name and every sex: Sex {
      site.heaping(sex)?.index == twin.heaping(sex)?.index
        and site.heaping(sex)?.is_smoothed == twin.heaping(sex)?.is_smoothed
    }
  }

  require one.requirements.size == other.requirements.size
  require every at, shown in one.requirements {
    spec twin = other.requirements[at]
    shown.name == twin.name
      and shown.low == twin.low
      and shown.high == twin.high
      and shown.basis == twin.basis
  }

  claim identical(one, other)
}

// True if `people` could be the ages of everyone of this sex, one for each person: a span has as
// many of them as the sites recorded, unless a row leaves that open.
spec fn fits_tallies(people: [Age], sites: [Site], sex: Sex) -> Bool {
  people.size == recorded(sites, sex) and every span: Band {
    if every site in sites { tallies.divides_nobody(span, site.rows(sex)) } {
      people.count(age => span.has(age))
        == sites.sum(site => tallies.recorded_in(span, site.rows(sex)))
    }
  }
}

// Worked out person by person and rounded up, a counted need is its amount or is within its range,
// wherever in their rows people's ages really are.
pub proof fn counted_needs_cover_everyone(
  sites: [Site],
  bands: Bands,
  threshold: Threshold,
  wanted: [Need],
  women: [Age],
  men: [Age],
  at: Int,
  whole: Int,
) {
  require fits_tallies(women, sites, :female), fits_tallies(men, sites, :male)
  require 0 <= at < wanted.size

  spec need = wanted[at]

  require need.rounds_up_to(need.given_to(women, :female) + need.given_to(men, :male), whole)

  claim if build(sites, bands, threshold, wanted) returns some(pyramid) {
    spec shown = pyramid.requirements[at]
    if shown.basis is :counted { shown.low <= whole <= shown.high }
  }

  if build(sites, bands, threshold, wanted) returns some(pyramid)
      and pyramid.requirements[at].basis is :counted {
    counted_sums_cover(need, pyramid, sites, women, :female)
    counted_sums_cover(need, pyramid, sites, men, :male)
  }
}
