# Where Back Leads

A deep link opens an app in the middle, and the back button still has to lead somewhere. Teams
register screens, lookups and links with this HTTP service. It builds each link's trail to the home
screen, for signed-in and signed-out visitors, and shows which published links a proposed change
would strand. It only deals in parameters' names: the app has the values, and runs the lookups.

## Running it

It keeps its data in Postgres 14 or later, and creates its own tables. `stet build` writes tmp/main.

    export ADMIN_TOKEN=$(openssl rand -hex 16)    # the platform team's token
    DATABASE_URL=postgres://user@localhost/trails tmp/main

It listens on 127.0.0.1:8080, unless HOST and PORT say otherwise, and HOSTS lists the names that it
answers to. To try it on a development database, run `kit/bin/with-database tmp/main` instead.

## An example

    api() { curl -s -H "Authorization: Bearer $ADMIN_TOKEN" "127.0.0.1:8080$@"; echo; }

    api /screens --json '{"name":"shop","is_private":false,"requires":["shop_id"],"parents":["home"]}'
    api /screens --json '{"name":"order","is_private":true,"requires":["order_id"],"parents":["shop"]}'
    api /lookups --json '{"name":"shop_of_order","needs":["order_id"],"gives":"shop_id"}'
    api /links --json '{"name":"receipt","screen":"order","parameters":["order_id"]}'
    api '/links/receipt/trail?visitor=signed_in'

The app runs each step's lookups in order before it shows that screen, and keeps what they give:

```json
{"outcome":"trail","steps":[
  {"screen":"order","requires":["order_id"],"lookups":[]},
  {"screen":"shop","requires":["shop_id"],
   "lookups":[{"name":"shop_of_order","needs":["order_id"],"gives":"shop_id"}]},
  {"screen":"home","requires":[],"lookups":[]}]}
```

The other outcomes are `sign_in_first`, for a private screen, and `stranded`. That has a `reason`:
`unknown_screen`, `no_way_home`, or `missing_parameters` with their names in `missing`.

Now propose that the shop needs a region too:

    api /proposals --json '{"screen":"shop","change":{"action":"replace","is_private":false,"requires":["shop_id","region"],"parents":["home"]}}'
    api /proposals/1/impact
    api /proposals/1/apply --json '{}'                      # 409, with the same list
    api /proposals/1/apply --json '{"strand":["receipt"]}'  # only the platform team may say this

```json
{"stranded":[
  {"link":"receipt","team":"platform","visitor":"signed_in","before":"trail",
   "after":"stranded","why":{"reason":"no_way_home","missing":[]}},
  {"link":"receipt","team":"platform","visitor":"signed_out","before":"sign_in_first",
   "after":"stranded","why":{"reason":"no_way_home","missing":[]}}]}
```

## Routes

Every route but `GET /healthz` takes a team's bearer token. A team's role is `app`, `feature` or
`platform`. An app only asks for trails. A feature team reads everything that's registered, and
changes its own. The platform team changes anyone's.

| Route | What it does |
|-|-|
| `GET /trail?screen=&has=&has=&visitor=` | The trail for any link. `has` names a parameter, and `visitor` is `signed_in` or `signed_out` |
| `GET /links/:name/trail?visitor=` | The same, for a published link |
| `GET`, `POST /screens`; `GET /screens/:name` | Screens. `parents` is in order of preference |
| `GET`, `POST /lookups`; `DELETE /lookups/:name` | Lookups. One that a published link depends on can't be removed |
| `GET`, `POST /links`; `DELETE /links/:name` | Published links. One that would strand a visitor is refused |
| `GET /proposals?status=`, `GET /proposals/:id` | Proposals that are `open` (the default), `applied` or `withdrawn` |
| `POST /proposals` | Proposes a `replace`, as above, or `{"action":"remove"}` |
| `GET /proposals/:id/impact` | The links that it would strand now |
| `POST /proposals/:id/apply`, `/withdraw` | Closes it. `strand` names the links that may be stranded |
| `GET`, `POST /teams` | Platform only. A new team is `{"name":"orders","role":"feature"}` |
| `POST /teams/:name/token` | Platform only. Returns a new token, and ends the last one |

A list has up to 100 `items`, and its `next` goes in `?after=`. An error is `{"error": …}`, often
with a `code`. A write that's repeated under the same `idempotency-key` header is done once, apart
from a request for a token.

A name is 1 to 64 of `a-z`, `0-9`, `_` and `-`. There may be 1,000 screens, 1,000 lookups and 5,000
links. A screen has up to 10 parents and 10 parameters, a lookup needs up to 5, and a link has 20.

## What's proved, and what's tested

The search works on a copy of the registry that has a number for each name. For any such copy,
these are **proved** of whatever the search returns:

- A trail starts at the link's screen, goes from parent to parent, ends at home, and has no screen
  twice. A signed-out trail has no private screen.
- Each parent is the first one from which the trail could have been finished, and a trail is found
  whenever there is one.
- Each screen's parameters come from the link or from the lookups listed up to that screen, and
  each of those is registered, and has what it needs by its turn.
- Comparing two registries lists every link and visitor that the change strands, and no others.

These are **only tested**:

- Reading the registry, numbering it, and putting the search's results into a reply, by name. From
  names to names, generated registries are compared with a plain version that tries every path.
- Making the changed registry from a proposal, and the reasons given for a stranded link.
- That a write which would strand a link is refused, even when two requests race.
- Who may read and change what.
- That chains of lookups are as shallow as they can be, and that no request panics or runs too long.
  With every quota full and every trail 1,000 screens long, a trail takes about 30 ms and checking
  a change about 1.3 s (test/largest.py).
