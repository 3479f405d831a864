// Lets a test count a search's steps, which the search itself can't do.

pub fn effort_of_steps(steps: i128) -> Effort { Effort { steps_left: steps } }

pub fn steps_left(effort: Effort) -> i128 { effort.steps_left else panic("the limit was lost") }
