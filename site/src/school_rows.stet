// The rows of a list that can hold every school.
import ../../src/outlook { Listed }

// Drawing 2,000 rows takes seconds, so a long list draws only those near the window. A short one is
// drawn whole, since a screen reader can only read what's drawn.
const most_drawn_whole = 200

pub view SchoolRows(schools: [Listed], row: view(Listed)) {
  if schools.size <= most_drawn_whole {
    for school in schools { row(school) }
  } else {
    for school in schools row_height 90 { row(school) }
  }
}
