// A common ancestor has the same color everywhere on the page.
import ../rules/analysis { Analysis }
import ../rules/pedigree { Id }

// style.css has a class for each. The last is shared by all the lesser ancestors.
const hue_count = 7

// Returns 0 for an animal that's no common ancestor.
pub fn hue_of(analysis: Analysis, animal: Id) -> Int {
  rank = analysis.sources.find_where(source => source.ancestor == animal) else return 0
  min(rank + 1, hue_count)
}
