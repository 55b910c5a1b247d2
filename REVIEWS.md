# Reviews

## 2027-01-07, at da99cdd: no bug found

**Tried,** on the running server with Postgres:

- 15,060 drawn answers and 1,470 drawn proposals, against a model written for this review. Outcomes,
  trails, `back`, the depth of chains and every row of each impact agreed.
- Strangers, apps, other teams, and a token replaced while its edits waited for a turn. Odd names,
  queries and JSON, repeated idempotency keys, and every list paged to its end.
- Two copies on one database: 64 writers at once, 150 links raced against the removal of their
  screen or lookup, and a copy killed during an apply, which was then retried.
- The largest registry, a race for the last of the 5,000 links, and a chain of 1,000 lookups. One
  impact took 1.3 s. Of 40 at once, 10 got 429, and the slowest trail meanwhile took 2.7 s.

**For the owner to decide.** The rules allow each of these, but each could hurt a user. Worst first:

1. An approval covers more harm than the platform team saw. `promo` links to the public `sale`. Its
   team proposes making `sale` private, with `hub` as its only parent. The impact has one row:
   signed-out visitors will have to sign in. Another team then makes `hub` require `region`, which
   strands nothing yet. The platform team applies the proposal with `promo`'s id, and gets 204.
   `promo` is now `no_way_home` even when signed in, which they were never shown. NOTES.md says
   that an id covers both kinds of visitor. Should it cover just the rows that were seen?
2. Any team can change which lookup another team's published link runs. Orders' `receipt` runs
   `shop_of_order`. Shops registers `a_shop`, which also gets `shop_id` from `order_id`: 201.
   `receipt` now runs `a_shop`, since it's first by name, and nobody is told.
3. The order of a link's parameters can choose the lookup. If `order_id` and `product_id` each give
   `shop_id`, `has=order_id&has=product_id` runs `shop_of_order`, and the other order runs
   `shop_of_product`. Those might be different shops. No rule says how such a tie is settled.
4. Only published links are protected. `item` has another team's `shop` as its only parent, and no
   published link. Removing `shop` has the impact `{"stranded":[]}`, and needs no approval. After
   that, `GET /trail` for `item` is `no_way_home`.
5. The open question in NOTES.md still needs an answer. If a private screen's only parent is the
   private `account`, whose parent is the public `help`, `back` is `home` alone. The ticket's words
   would give `account`, `help`, `home`, which SPEC.md rules out. `help`, `home` would keep to it too.
