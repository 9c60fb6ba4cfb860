// A series is one of the runs of books that a village kept side by side, such as one faith's.
import ./spellings { Spelling }

// Names are typed, matched and shown as spellings are.
pub type SeriesName = Spelling

// Books with no name form one series of their own.
pub type Series = SeriesName?

// How many names the catalogue may have.
pub const max_names = 20
