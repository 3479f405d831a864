// Refuses the queries and views that can't be used with a schema.

import ./chase { chase }
import ./query { Query }
import ./rules { Rules }
import ./schema { Schema }
import ./search { shape_of }

// The culprit is a query, or a view's definition.
pub data Misfit { culprit: Query, reason: MisfitReason }

// The first has a relation, and the number of columns that was declared for it.
pub type MisfitReason = wrong_width(Text, Size) | always_empty

Misfit is Shown {
  fn text(self) -> Text {
    match @reason {
      :wrong_width(relation, width) =>
        "{@culprit} doesn't give {relation} its declared {width.with_noun("column", "columns")}"
      :always_empty => "{@culprit} is always empty, since a key makes two of its constants equal"
    }
  }
}

pub fn check_fit(schema: Schema, culprits: [Query]) fails Misfit {
  rules = Rules.of(schema, culprits.flat_map(culprit => culprit.body)).toward([])
  for culprit in culprits {
    for pattern in culprit.body {
      if schema.widths.get(pattern.relation) is some(width) and width != pattern.terms.size {
        fail Misfit { culprit, reason: :wrong_width(pattern.relation, width) }
      }
    }

    if chase(shape_of(culprit), rules) is none { fail Misfit { culprit, reason: :always_empty } }
  }
}
