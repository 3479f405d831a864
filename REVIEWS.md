# Reviews

## 2027-01-09, at 7a152a7
I found two bugs, both with declarations. I saw no wrong row, wrong mark or panic, and no cheapest exact
rewriting was missed.

### What I tried
I called the package from a program of my own, and judged its answers by a separate model.
- About 80,000 small random problems, most with declarations: the marks, needless joins, outdone and
  repeated rewritings, the cheapest exact one, limits, shuffled input, minimizing and keeping.
- About 300,000 problems built from a known rewriting, to see whether it's listed or outdone.
- 22,000 timed reports on three schemas (orders and parts, flights, and an issue tracker with tenants),
  and 7,000 more in runs that kept each answer as a view. None took 3 s.
- Tied, zero and huge costs, the same call with and without declarations, odd names and texts, relations
  with no columns, cycles of references, and damaged rewritings.

### Bugs
**1. A partial rewriting that joins two views on a row's second key is missed, without warning.**

Declare `customers` with 3 columns, the key `[0]` (its number) and the key `[1]` (its e-mail address).
`orders` needn't be declared. Each view costs 1.
```text
sales(o, email, name) :- orders(o, c), customers(c, email, name)
vips(c, email) :- customers(c, email, _), vip(c)

q(o, c, name) :- orders(o, c), customers(c, _, name)
```
- **Right:** `rewrite_under` lists the partial `q(o, c, name) :- sales(o, email, name), vips(c, email)`
  at 2. README.md says that it looks for "a row whose columns come from different views, which are joined
  on a key of that row". Here the customer's name comes from one view and its number from the other, and
  both show the e-mail key. `contained_in_under` agrees that those rows are right, and without `vip(c)`
  the same two scans are returned as exact.
- **It did:** the list is empty and `is_cut_short` is false, even with no limit and `effort: none`. It's
  the same if `orders` is declared with a key and a reference to `customers`.

**2. The same exact rewriting is listed several times, and the copies push others out of the limit.**

Declare `users(tenant, id, name)` with the key `[0, 1]`, and `issues(tenant, id, author, assignee)` with
references to that key from `[0, 2]` and from `[0, 3]`. `staffed` costs 1, and `ids` costs 5.
```text
staffed(id, name) :- issues(t, id, _, _), users(t, _, name)
ids(id) :- issues(_, id, _, _)

q(id) :- issues(_, id, _, _)
```
- **Right:** with a limit of 2, `rewrite_under` lists `staffed` at 1 and then `ids` at 5. There are just
  those two rewritings, and NOTES.md has even two that differ in forced equalities listed once.
- **It did:** it lists `q(id) :- staffed(id, _4)` twice, and the two are equal by `==`. `ids` is left out.
  With no limit the list has three entries, as has that of `rewrite_exactly_under`. A third such reference
  gives a third copy. Of the 22,000 timed reports, 191 had copies, and one list of ten had only five
  different rewritings.

### Known gaps, for the owner to decide
- **Keeping an answer can make the same query run out of memory.** Take a keyed row of 30 columns, with
  a view at 10 for each column and one at 15 for each two neighbors. A limit of 2 takes 0.02 s. Keep the
  answer at 5, offer it with the others, and ask again: I stopped it after 31 s, at 3.8 GB. A limit of 1
  takes 0.01 s. README.md warns of this, but only shows it running out at 60 columns and a limit of 10.
  I'd mend it, since it's just what keeping is for.
- **There's no limit unless you give one, and a tiny self-join may then never answer.** With a star of 4
  arms as both the query and the only view, I stopped `rewrite` after 90 s, at 1.6 GB. About 1 in 1,000
  of the smallest random problems, of up to 4 patterns and 6 views, took over 5 s. Should there be a
  usual limit?
- **Routes of references can blow up even if a call mentions only the top relation,** though README.md
  says that it takes both the top and the bottom. Give each of `t0`, `t1`, … the columns
  `(tenant, id, a, b)` and the keys `[0, 1]` and `[1]`, and let `[0, 2]` and `[0, 3]` refer to `[0, 1]` of
  the one before. A query and a view of one pattern, both on the last, took 1.4 s for 16 levels, 5.5 s
  for 18 and over 20 s for 20. Without the key `[1]` they take no time.
- **A text with its quotes left off is a variable.** `v(u) :- users(u, Bergen)` is called exact for
  `q(u) :- users(u, Oslo)`. That's as README.md says, but it's the slip that bare flags are refused for.
