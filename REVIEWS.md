# Reviews

The owner has decided every case in the two reviews of 2027-01-07. NOTES.md has today's rules.

## 2027-01-07, at da99cdd: no bug found

**Tried,** on the running server with Postgres:

- 15,060 drawn answers and 1,470 drawn proposals, against a model written for this review. Outcomes,
  trails, `back`, the depth of chains and every row of each impact agreed.
- Strangers, apps, other teams, and a token replaced while its edits waited for a turn. Odd names,
  queries and JSON, repeated idempotency keys, and every list paged to its end.
- Two copies on one database: 64 writers at once, 150 links raced against the removal of their
  screen or lookup, and a copy killed during an apply, which was then retried.
- The largest registry, a race for the last of the 5,000 links, and a chain of 1,000 lookups. One
  impact took 1.3 s. Of 40 at once, 10 got 429, and the slowest trail meanwhile took 2.7 s.

**For the owner to decide.** The rules allow each of these, but each could hurt a user. Worst first:

1. An approval covers more harm than the platform team saw. `promo` links to the public `sale`. Its
   team proposes making `sale` private, with `hub` as its only parent. The impact has one row:
   signed-out visitors will have to sign in. Another team then makes `hub` require `region`, which
   strands nothing yet. The platform team applies the proposal with `promo`'s id, and gets 204.
   `promo` is now `no_way_home` even when signed in, which they were never shown. NOTES.md says
   that an id covers both kinds of visitor. Should it cover just the rows that were seen?
2. Any team can change which lookup another team's published link runs. Orders' `receipt` runs
   `shop_of_order`. Shops registers `a_shop`, which also gets `shop_id` from `order_id`: 201.
   `receipt` now runs `a_shop`, since it's first by name, and nobody is told.
3. The order of a link's parameters can choose the lookup. If `order_id` and `product_id` each give
   `shop_id`, `has=order_id&has=product_id` runs `shop_of_order`, and the other order runs
   `shop_of_product`. Those might be different shops. No rule says how such a tie is settled.
4. Only published links are protected. `item` has another team's `shop` as its only parent, and no
   published link. Removing `shop` has the impact `{"stranded":[]}`, and needs no approval. After
   that, `GET /trail` for `item` is `no_way_home`.
5. The open question in NOTES.md still needs an answer. If a private screen's only parent is the
   private `account`, whose parent is the public `help`, `back` is `home` alone. The ticket's words
   would give `account`, `help`, `home`, which SPEC.md rules out. `help`, `home` would keep to it too.

## 2027-01-07, at ed2d248: no bug found

**Tried,** on the running server with Postgres, where the review above didn't look:

- An upgrade from the build at 803d3c5, which kept publishing links while three new copies started
  at once. All 1,032 links got their own ids, and old tokens, proposals, reserved names and
  idempotency keys still held. Then starting older builds again, and a dump and restore.
- A failing database: about 1,700 dropped connections, 166 of them at a commit, an outage of 8 s and
  a stall of 25 s. Six teams retried 2,640 requests, the writes under their keys. Every reply was
  the expected one or a 503, and no write was lost or done twice.
- 286 odd names, such as `null`, `-0` and `1e5`, with a Danish, numeric collation on the `name`
  columns. Each was saved, answered, and listed once.
- A nearly full registry: applies on up to three copies while links came and went, 400 callers
  asking for trails at once (the slowest took 3 s), a refusal of 9 MB, callers that hung up while
  waiting for a turn, and a copy frozen during an apply, which held that proposal for 20 s.

Not tried: a pooler, a real failover, or a restore that loses later writes.

**For the owner to decide,** besides the five above. The rules allow each of these. Worst first:

1. A platform token can outlive being replaced, by way of another. `ops`, a second platform team,
   calls `POST /teams/platform/token`. Then `ops`'s token is replaced, and the server is restarted
   with a new ADMIN_TOKEN. Both old tokens get 401, but the one that `ops` made still works as the
   platform team, and `GET /teams` doesn't show that it exists. Should README.md say that after
   such a leak every team's token has to be replaced by that route, including `platform`'s?
2. Any team can undo the sign-in that another's private lookup asks for. Orders' `track` links to
   the public `tracking`, and is `sign_in_first`, since it needs the private `parcel_of_order`. Shops
   registers the public `z`, which also gets `parcel_id` from `order_id`: 201. Signed-out visitors
   now get a `trail` that runs `z`, and nobody is told. Shops can't take it back without the platform
   team, since deleting `z` is 409 `would_strand`.
3. A link's name can be lost while it's being changed. To change `receipt` and keep its name, orders
   has to delete it first, and its trail is 404 meanwhile. Shops then publishes `receipt` to `sale`:
   201. Orders gets 409, and apps that ask for `receipt` open `sale`. Should a link's name stay with
   its team, as a screen's does?
4. A visitor can meet a dead end that signing in would mend. The public `faq` has the private
   `account` as its only parent. Signed in, it has a trail. Signed out, it's `no_way_home`, and a
   link to it is refused with 422. Now that there's `back`, should that be `sign_in_first`?
5. Changes are slow, and some fail, if a nearly full registry's links keep changing. One apply took
   0.7 s alone, and about 4 s with a link published and deleted every 0.3 s. Under that, six teams
   each applied one at once, on three copies: four took 17 to 25 s, and two got 503 after 22 s or
   more. Their proposals stayed open.
6. Two gaps that the documents name are as they say. One team filled the quota of screens in about
   a second, and another then got 409. An old build that was left running gave a private lookup to a
   signed-out visitor. It also answered `GET /proposals` with 500 while one for a lookup was open.
