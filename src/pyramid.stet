// Turns the sites' tallies into everything that may be published about them.
import ./ages { Band, Bands }
import ./heaping { Heaping }
import ./privacy { Cohort, Published, Threshold }
import ./redistribution
import ./tallies { Sex, Site }

pub data Pyramid { published: Published, sites: List<SiteQuality> }

// How well a site's ages were recorded. A sex is none if its heaping couldn't be measured.
pub data SiteQuality { name: Text, female: Heaping?, male: Heaping? }

// Returns none if the chart has to be withheld.
pub fn build(sites: [Site], bands: Bands, threshold: Threshold) -> Pyramid? {
  claim (result is none)
    == (recorded(sites, :female) < threshold or recorded(sites, :male) < threshold)
  claim if result is some(pyramid) {
    pyramid.published.threshold == threshold
      and pyramid.published.cohorts.sum(c => c.female) == recorded(sites, :female)
      and pyramid.published.cohorts.sum(c => c.male) == recorded(sites, :male)
  }

  female = common_counts(sites, :female, bands)
  male = common_counts(sites, :male, bands)
  var cohorts = List<Cohort>()
  for at, band in bands {
    cohorts.push(Cohort { ages: band, years: bar_years(band), female: female[at], male: male[at] })
  }

  published = try privacy.publish(cohorts, threshold)
  Pyramid { published, sites: sites.map(site => quality_of(site)) }
}

fn quality_of(site: Site) -> SiteQuality {
  SiteQuality {
    name: site.name,
    female: heaping.measure(site.rows(:female)),
    male: heaping.measure(site.rows(:male)),
  }
}

spec fn recorded(sites: [Site], sex: Sex) -> Int {
  sites.sum(site => site.rows(sex).sum(row => row.people))
}

fn common_counts(sites: [Site], sex: Sex, bands: Bands) -> List<Int> {
  claim result.size == bands.size and result.sum() == recorded(sites, sex)

  var counts = List.filled(bands.size, 0)
  for site in sites {
    redistribution.add_counts(edit counts, redistribution.redistribute(site.rows(sex), bands))
  }

  counts
}

// The open band's span doesn't depend on the data, or it would give away the oldest person's age.
fn bar_years(band: Band) -> Size {
  if band.is_open() { band.years_to_fade() } else { band.width() }
}

pub fn Pyramid.total(self, sex: Sex) -> Int { @published.cohorts.sum(cohort => cohort.people(sex)) }
