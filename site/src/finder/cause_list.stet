// The mistakes that are named under a picture at a look or a check.
import messages
import ../rules/mistake { Mistake }
import ../words/causes { cause }
import ./search

table Say          | text: Literal? {
  more(count: Int) | `and {count} more`
}

Say is translated

// A step that's skipped could be at any of hundreds of rows.
const most_listed = 4

pub view AllCauses(mistakes: [Mistake]) {
  for mistake in mistakes key mistake { <small>{cause(search.pattern, mistake)}</small> }
}

pub view FirstCauses(mistakes: [Mistake]) {
  <AllCauses mistakes={mistakes.first_items(most_listed)}/>
  if mistakes.size > most_listed { <small>{say(:more(mistakes.size - most_listed))}</small> }
}
