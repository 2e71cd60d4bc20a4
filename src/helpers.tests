// Short ways to write bands and rows in tests.
import ./ages { Band }
import ./tallies { People, Row }

pub fn band(text: Str) -> Band { Band.read(text) else panic("the test's band is valid") }

pub fn row(text: Str, people: People) -> Row { Row { ages: band(text), people } }
