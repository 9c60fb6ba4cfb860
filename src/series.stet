// A series is one of the runs of books that a village kept side by side, such as one faith's.
import json { Json }

// A name as `names.normalize` returns it.
pub type SeriesName = Text

// Books with no name form one series of their own.
pub type Series = SeriesName?

// How many names the catalogue may have.
pub const max_names = 20

// How far one series has got with one combination.
pub type SeriesState =
  | searched
  | open
  | year_not_over
  | incomplete_index_only
  | index_only  // in its place, where the question has `registers_only`
  | not_catalogued
  | lost

// A series that counts for a combination, as a report shows it.
pub data CountedSeries { name: Series, state: SeriesState }
pub CountedSeries is Json { writes_null = true }
