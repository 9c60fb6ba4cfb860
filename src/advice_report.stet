// The books to search next, in the form that they're sent.
import json { Json }
import ./advice { Choice }
import ./archive { Archive }
import ./catalogue { BookId, VillageId }
import ./questions { Question }
import ./spellings { Spelling }
import ./years { Years }

pub data Ground { village: VillageId, spelling: Spelling, years: List<Years> }

// `closes` and `ground` leave out what the books before this one would close.
pub data Recommendation { book: BookId, title: Text, closes: Int, ground: List<Ground> }

pub data Recommendations is Json { books: List<Recommendation> }

pub fn recommend(question: Question, archive: Archive, limit: Int) -> Recommendations {
  Recommendations { books: advice.choose(question, archive, limit).map(describe) }
}

fn describe(choice: Choice) -> Recommendation {
  ground = choice.gaps.map(gap => {
    Ground { village: gap.village, spelling: gap.spelling, years: years.stretches_of(gap.years) }
  })

  Recommendation {
    book: choice.listed.id,
    title: choice.listed.book.title,
    closes: choice.size(),
    ground,
  }
}
