# Reviews

## 2027-01-09, at 7a152a7
I found two bugs, both with declarations. I saw no wrong row, wrong mark or panic, and no cheapest exact
rewriting was missed.

### What I tried
I called the package from a program of my own, and judged its answers by a separate model.
- About 80,000 small random problems, most with declarations: the marks, needless joins, outdone and
  repeated rewritings, the cheapest exact one, limits, shuffled input, minimizing and keeping.
- About 300,000 problems built from a known rewriting, to see whether it's listed or outdone.
- 22,000 timed reports on three schemas (orders and parts, flights, and an issue tracker with tenants),
  and 7,000 more in runs that kept each answer as a view. None took 3 s.
- Tied, zero and huge costs, the same call with and without declarations, odd names and texts, relations
  with no columns, cycles of references, and damaged rewritings.

### Bugs
**1. A partial rewriting that joins two views on a row's second key is missed, without warning.**

Declare `customers` with 3 columns, the key `[0]` (its number) and the key `[1]` (its e-mail address).
`orders` needn't be declared. Each view costs 1.
```text
sales(o, email, name) :- orders(o, c), customers(c, email, name)
vips(c, email) :- customers(c, email, _), vip(c)

q(o, c, name) :- orders(o, c), customers(c, _, name)
```
- **Right:** `rewrite_under` lists the partial `q(o, c, name) :- sales(o, email, name), vips(c, email)`
  at 2. README.md says that it looks for "a row whose columns come from different views, which are joined
  on a key of that row". Here the customer's name comes from one view and its number from the other, and
  both show the e-mail key. `contained_in_under` agrees that those rows are right, and without `vip(c)`
  the same two scans are returned as exact.
- **It did:** the list is empty and `is_cut_short` is false, even with no limit and `effort: none`. It's
  the same if `orders` is declared with a key and a reference to `customers`.

**2. The same exact rewriting is listed several times, and the copies push others out of the limit.**

Declare `users(tenant, id, name)` with the key `[0, 1]`, and `issues(tenant, id, author, assignee)` with
references to that key from `[0, 2]` and from `[0, 3]`. `staffed` costs 1, and `ids` costs 5.
```text
staffed(id, name) :- issues(t, id, _, _), users(t, _, name)
ids(id) :- issues(_, id, _, _)

q(id) :- issues(_, id, _, _)
```
- **Right:** with a limit of 2, `rewrite_under` lists `staffed` at 1 and then `ids` at 5. There are just
  those two rewritings, and NOTES.md has even two that differ in forced equalities listed once.
- **It did:** it lists `q(id) :- staffed(id, _4)` twice, and the two are equal by `==`. `ids` is left out.
  With no limit the list has three entries, as has that of `rewrite_exactly_under`. A third such reference
  gives a third copy. Of the 22,000 timed reports, 191 had copies, and one list of ten had only five
  different rewritings.

### Known gaps, for the owner to decide
- **Keeping an answer can make the same query run out of memory.** Take a keyed row of 30 columns, with
  a view at 10 for each column and one at 15 for each two neighbors. A limit of 2 takes 0.02 s. Keep the
  answer at 5, offer it with the others, and ask again: I stopped it after 31 s, at 3.8 GB. A limit of 1
  takes 0.01 s. README.md warns of this, but only shows it running out at 60 columns and a limit of 10.
  I'd mend it, since it's just what keeping is for.
- **There's no limit unless you give one, and a tiny self-join may then never answer.** With a star of 4
  arms as both the query and the only view, I stopped `rewrite` after 90 s, at 1.6 GB. About 1 in 1,000
  of the smallest random problems, of up to 4 patterns and 6 views, took over 5 s. Should there be a
  usual limit?
- **Routes of references can blow up even if a call mentions only the top relation,** though README.md
  says that it takes both the top and the bottom. Give each of `t0`, `t1`, … the columns
  `(tenant, id, a, b)` and the keys `[0, 1]` and `[1]`, and let `[0, 2]` and `[0, 3]` refer to `[0, 1]` of
  the one before. A query and a view of one pattern, both on the last, took 1.4 s for 16 levels, 5.5 s
  for 18 and over 20 s for 20. Without the key `[1]` they take no time.
- **A text with its quotes left off is a variable.** `v(u) :- users(u, Bergen)` is called exact for
  `q(u) :- users(u, Oslo)`. That's as README.md says, but it's the slip that bare flags are refused for.

## 2027-01-09, at e6dbf12
I found four more bugs: two of speed, one missed rewriting and one in the evidence. I saw no wrong row,
wrong mark or panic. The code is the same as in the review above, so its two bugs are still there.

### What I tried
I called the package from a program of my own, and mostly changed one argument to compare answers and times.
- 55,000 small random problems on seven schemas, with composite keys, second keys and references from key
  to key. I asked each again with changes such as fewer keys, references or views, an unrelated view, another
  order, or variables named like `_1`. A separate model compared the lists.
- 1,000 timed reports on three wide schemas, with up to 300 views each. The slowest took 4 s.
- Costs in other units, rows of up to 1,000 columns, tables of attributes, and columns that refer to a user
  in every table.
- Text that's nearly a query, such as dates, decimals, backslashes, comments and two rules. None was misread.

### Bugs
**1. Giving costs in another unit turns a tenth of a second into minutes.**

Nothing is declared, the limit is 1, and there's just one view. The query reads 20 attributes of a thing.
```text
three(s, p, a, q, b, r, c) :- attr(s, p, a), attr(s, q, b), attr(s, r, c)

q(s, v0, …, v19) :- attr(s, 0, v0), …, attr(s, 19, v19)
```
- **Right:** `rewrite` gives seven readings of `three` in about the same time, whatever the view costs. A
  cost may be "in any unit", and with one view it can't change which rewriting is cheapest. README.md allows
  for a slow exact search, but here the same problem is quick at a cost of 1.
- **It did:** 0.06 s at a cost of 1, and 53 s at a cost of 10. With 22 attributes it took 0.09 s at 1, and I
  stopped it after 3 minutes at 10. With 21 it's quick at 10 too.
- It needs no self-join. Take `q(x, y0, …, y28) :- r0(x, y0), …, r28(x, y28)`, and a view of each two of
  those patterns that shows all three variables. It took 0.008 s if each costs 1, and I stopped it after
  20 s if each costs 100.

**2. With a key declared, one unrelated view makes a quick call run out of memory.**

Declare only `customers`, with 2 columns and the key `[0]`. The limit is 1, and each view costs 1.
```text
v(s, p0, v0, …, p7, v7) :- attr(s, p0, v0), …, attr(s, p7, v7)
ids(c) :- customers(c, _)

q(s, p0, v0, …, p7, v7) :- attr(s, p0, v0), …, attr(s, p7, v7)
```
- **Right:** `rewrite_under` gives one reading of `v` at once. That's the query itself, and neither the key
  nor `ids` has anything to do with it. It takes 0.001 s without `ids`, as does `rewrite` with both views.
  Either of those takes under 0.01 s for 20 arms.
- **It did:** I stopped it after 10 s, at 8 GB. Six arms took 1 s, and seven took 23 s and over 4 GB.

**3. Declaring a true reference loses a partial rewriting, without warning.**

Declare `customers(id, tenant)` with the keys `[0]` and `[0, 1]`, and `orders(id, customer, tenant)` and
`tickets(id, customer, tenant)`, each with the key `[0]`. Each view costs 1.
```text
sales(o, c) :- orders(o, c, t), customers(c, t)
asked(k, c) :- tickets(k, c, t), customers(c, t)
vips(c, t) :- customers(c, t), vip(c)

q(o, k, t) :- orders(o, c, t), tickets(k, c, t), customers(c, t)
```
`rewrite_under` lists the partial `q(o, k, t) :- sales(o, c), asked(k, c), vips(c, t)` at 3. Now also declare
references to `customers[0, 1]` from `orders[1, 2]` and from `tickets[1, 2]`.
- **Right:** the same list. Those rows are still right, and nothing outdoes them. The views are joined on
  the key of the query's own `customers` row, which README.md says is looked for.
- **It did:** the list is empty and `is_cut_short` is false, with no limit and `effort: none`.

**4. A rewriting that rests on nothing can fail `is_proved_for`.**

Declare `customers` with 2 columns and the key `[0]`, and `orders` with 2 and a reference to it from `[1]`.
```text
sales(o, c, name) :- orders(o, c), customers(c, name)

q(o) :- orders(o, c), customers(c, name)
```
`rewrite_under` lists the exact `q(o) :- sales(o, c, _1)`, and its `rests_on()` is empty.
- **Right:** `is_proved_for(query)` is true, since README.md says that it tells whether the evidence holds,
  and this uses no declaration. The comment on `Evidence` says that `unfolded` is only there if the rewriting
  rests on some. Both are so if the query has `_` in place of `name`.
- **It did:** the evidence has an `unfolded` part and `is_proved_for` is false, so a caller who checks it
  throws a good answer away. `is_proved_under` with an empty schema is true.

### More on the first review's bug 1
It depends on the order of the declarations, though NOTES.md says that they may come in any order. Declare
the key `[1]` before the key `[0]`, and the missing rewriting is listed. So a test of the cure needs both
orders.

### Known gaps, for the owner to decide
- **A kept view can get a later call refused,** though README.md calls it "safe to offer to any call". Offer
  `oslo(c) :- customers(c, 'Oslo')` and `bergen(o, c) :- orders(o, c), customers(c, 'Bergen')` to `rewrite`,
  for `q(o, city) :- orders(o, c), customers(c, city)`. Keep the partial rewriting that joins the two. With the
  key `customers[0]`, a `rewrite_under` that's offered it fails as a whole with a `Misfit`, since that view is
  always empty. NOTES.md asks for that of any view, and the error names it.
- **The order of the views or of patterns can change which partial rewritings are listed,** with
  declarations and `is_cut_short` false. I saw it in 6 of 15,000 problems, all with a relation joined to
  itself and routes that README.md doesn't clearly promise.
