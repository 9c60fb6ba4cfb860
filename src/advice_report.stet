// The books to search next, in the form that they're sent.
import json { Json }
import ./advice { Choice }
import ./archive { Archive }
import ./catalogue { BookId, VillageId }
import ./meaning
import ./names { Spelling }
import ./questions { Question }
import ./series { Series }
import ./years { Year, Years }

pub data Ground { village: VillageId, spelling: Spelling, years: List<Years> }

// `closes` and `ground` leave out what the books of its series before this one would close.
pub data Recommendation {
  book: BookId,
  title: Text,
  series: Series,
  closes: Int,
  ground: List<Ground>,
}

pub Recommendation is Json { writes_null = true }

pub data Recommendations is Json { books: List<Recommendation> }

pub fn recommend(question: Question, archive: Archive, limit: Int) -> Recommendations {
  // **The reply is the plan,** book for book.
  spec plan = advice.choose(question, archive, limit)
  claim result.books.size == plan.size
    and every at, sent in result.books { matches_choice(sent, plan[at]) }

  claim result.books.size >= limit or every village in question.villages {
    every spelling in question.spellings {
      every year in question.years.from..=question.years.to {
        every series: Series {
          if meaning.counts_as(question, archive, series, village, year, spelling, :open) {
            any sent in result.books {
              sent.series == series and sends_to(sent, village, year, spelling)
            }
          }
        }
      }
    }
  }

  Recommendations { books: advice.choose(question, archive, limit).map(describe) }
}

pub spec fn sends_to(sent: Recommendation, village: Str, year: Int, spelling: Str) -> Bool {
  any ground in sent.ground {
    ground.village == village
      and ground.spelling == spelling
      and any stretch in ground.years { stretch.from <= year <= stretch.to }
  }
}

spec fn matches_choice(sent: Recommendation, choice: Choice) -> Bool {
  sent.book == choice.listed.id
    and sent.series == choice.listed.book.series
    and sent.closes == advice.size_of(choice)
    and every village: VillageId {
      every spelling: Spelling {
        every year: Year {
          sends_to(sent, village, year, spelling) == advice.offers(choice, village, year, spelling)
        }
      }
    }
}

fn describe(choice: Choice) -> Recommendation {
  claim matches_choice(result, choice)

  ground = choice.gaps.map(gap => {
    Ground { village: gap.village, spelling: gap.spelling, years: years.stretches_of(gap.years) }
  })

  Recommendation {
    book: choice.listed.id,
    title: choice.listed.book.title,
    series: choice.listed.book.series,
    closes: choice.size(),
    ground,
  }
}
