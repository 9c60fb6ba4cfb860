# Notes

## Open questions
The spec is silent on these. Each has an answer for now, which leans toward ruling out too little.

- **Does one book settle a village and year that several books cover?** For now, yes: one finished
  search of a register or a complete index is enough. If a village kept separate registers for each
  faith, that says too much.
- **Does a burial register rule out a birth?** For now, no. Each book and each question names one
  type of record, and a question only uses books of its type.
- **What if only an incomplete index survives?** For now, that ground stays unsearched for good, with
  its own reason. Something survives, and it can't rule anything out.
- **What if no book is catalogued at all?** For now, that counts as having no surviving records, with
  a reason that tells it apart from a lost volume.
- **May an old search of a volume that has since been lost be entered late?** For now, no. The
  service only knows when a search was posted.

## Rules that must always hold
1. Every combination of village, year and spelling in a question is counted exactly once, as
   searched, unsearched or without surviving records.
2. Searching an incomplete index never rules a record out.
3. Nothing is ruled out unless somebody finished reading that year for that spelling, in a book that
   held that village then. Nothing is ruled out where somebody found an entry.
4. A book is never recommended for ground that has already been fully covered, or that it can't close.
5. A search that closed new ground is never reported as duplicated effort for that ground.
6. A posted search is never lost, altered or put in somebody else's name. It can only be withdrawn,
   and then stays on file.
7. Only the firm's staff see anything, and only a librarian changes the catalogue.
