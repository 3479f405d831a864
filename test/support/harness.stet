// Runs a workload under a limit, and checks what it found.

import rewriter { Answer, Query, Schema, View }
import tasks

// A wait is by the clock, and is checked afterward. An isolated workload is stopped at its limits.
pub type Limit = wait(Duration) | isolated(tasks.Limits)

// How long the usual effort may keep a caller waiting, if the exact search is quick.
pub const longest_wait: Limit = :wait(2s)

// This is many times what any workload takes, so a slow machine passes and a blowup doesn't.
pub const no_blowup: Limit = :wait(20s)

// For a workload that would use up the machine's memory if it blew up.
pub const confined: Limit = :isolated(tasks.Limits { cpu: :total(5s), memory: 1 << 30 })

pub data WrongAnswer { workload: Text }
pub data TooSlow { workload: Text, took: Duration }

pub fn timed<R: Copy + Owned, E: Copy>(
  workload: Str,
  limit: Limit,
  work: concurrent fn() -> R fails E,
) -> R {
  // This comes first, so that a workload that's stopped has been named.
  Console.print("{workload}:")
  start = Clock.monotonic()
  result = match limit {
    :wait(_) => work()
    :isolated(limits) => tasks.isolated(limits: limits, () => work())
  }

  took = Clock.monotonic() - start
  Console.print("  took {took}")
  if limit is :wait(longest) and took > longest { fail TooSlow { workload, took } }
  result
}

pub fn check(workload: Str, is_right: Bool) {
  if not is_right { fail WrongAnswer { workload } }
}

// Asks for up to `count` rewritings, with the usual effort.
pub fn ask(
  workload: Str,
  limit: Limit,
  query: Str,
  views: [View],
  count: Size?,
  schema: Schema? = none,
) -> Answer {
  asked = Query.parse(query)
  answer = timed(workload, limit, () => match schema {
    some(declared) => rewriter.rewrite_under(declared, asked, views, count)
    none => rewriter.rewrite(asked, views, count)
  })

  ending = if answer.is_cut_short { "cut short" } else { "finished" }
  Console.print("  {answer.rewritings.size} from {costs(answer).first_items(10)}, {ending}")
  answer
}

pub fn costs(answer: Answer) -> List<i128> { answer.rewritings.map(each => each.cost()) }

// Whether the search finished, and listed just exact rewritings at these costs.
pub fn are_all_exact(answer: Answer, expected: [i128]) -> Bool {
  costs(answer) == expected
    and answer.rewritings.all(each => each.is_exact)
    and not answer.is_cut_short
}
