// The forms of a query that the search for partial rewritings looks for covers of.

import ./chase { chased_view }
import ./effort { Effort }
import ./minimize { minimal_under }
import ./pieces { Piece, find_pieces }
import ./query { FreshNames, Pattern, Term }
import ./rewriting { View }
import ./rules { Rules }
import ./search { Shape }

// Any cover of the body by these pieces gives only right rows, on data that obeys the rules.
internal data Form { head: List<Term>, body: List<Pattern>, pieces: List<Piece>, names: FreshNames }

internal fn Form.shape(self) -> Shape { Shape { head: @head, body: @body } }

// Makes the forms one at a time, since the effort may not last for them all.
internal type Forms {
  asked: Shape,
  views: [Frozen<View>],
  rules: read Rules,
  // The last of these comes next.
  pending: List<Recipe>,
  made: List<Form> = [],
}

// The form that's asked, with the views as they're written, is the only one if nothing is declared.
// The minimal one is matched with the chased views, so a view also answers what it only refers to.
type Recipe = as_asked | minimal

internal fn Forms.new(asked: Shape, views: [Frozen<View>], rules: Rules) -> Forms {
  Forms {
    asked,
    views,
    rules,
    pending: if rules.is_empty() { [:as_asked] } else { [:as_asked, :minimal] },
  }
}

internal fn Forms.next(edit self, edit effort: Effort) -> Form? {
  loop {
    form = match try @pending.pop() {
      :as_asked => Form.whole(@asked, @views, edit effort)
      :minimal => {
        (head, body) = minimal_under(@asked, @rules)
        rules = @rules.toward(body)
        chased = @views.map(view => chased_view(view, rules, edit effort))
        Form.whole(Shape { head, body }, chased, edit effort)
      }
    }

    if @made.has(form) { continue }
    @made.push(form)
    return form
  }
}

fn Form.whole(query: Shape, views: [Frozen<View>], edit effort: Effort) -> Form {
  Form {
    head: query.head,
    body: query.body,
    pieces: find_pieces(query, views, edit effort),
    names: FreshNames.avoiding(query.body),
  }
}
