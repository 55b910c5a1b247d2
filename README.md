# Where Back Leads

A deep link opens an app in the middle, and the back button still has to lead somewhere. Teams
register screens, lookups and links with this HTTP service. It builds each link's trail to the home
screen, for signed-in and signed-out visitors, and shows which published links a proposed change
would strand. It only deals in parameters' names: the app has the values, and runs the lookups.

## Running it

It keeps its data in Postgres 14 or later, and creates its own tables. `stet build` writes tmp/main.

    export ADMIN_TOKEN=$(openssl rand -hex 16)    # the platform team's token
    DATABASE_URL=postgres://user@localhost/trails tmp/main

It listens on 127.0.0.1:8080, unless HOST and PORT say otherwise, and HOSTS lists the names that it
answers to. To try it on a development database, run `kit/bin/with-database tmp/main` instead.

`GET /healthz` says 503 within ten seconds of losing the database, and 200 within ten seconds of its
return. It may also say 503 during a long check of a change, as with the largest registry, so have
a monitor ask again before it acts.

A build from before private lookups would give them to signed-out visitors. It won't start on a
database that this one has opened, but one that's already running goes on, so stop those first.
A build from before deleted links kept their names does start, but it neither keeps nor respects
those names, takes a bare id as an approval, and settles ties its own way. So stop those too.

### If a platform token leaks

Whoever has ADMIN_TOKEN, or the token of any team whose role is `platform`, can add teams and make
other teams' tokens. So replacing the one that leaked isn't enough. To shut them out:

1. Stop every copy of the server, and start one that only you can reach, with a new ADMIN_TOKEN.
   While they can reach a copy, they can make new tokens as fast as you end the old ones.
2. With that ADMIN_TOKEN, read every page of `GET /teams`.
3. Call `POST /teams/:name/token` for each team but `platform`, whatever its role. Give your own
   teams their new tokens. A team that you don't know can't be deleted, so throw its token away.
4. Look through the screens, lookups, links and proposals for what they changed.
5. Start the other copies, each with the new ADMIN_TOKEN.

## An example

    api() { curl -s -H "Authorization: Bearer $ADMIN_TOKEN" "127.0.0.1:8080$@"; echo; }

    api /screens --json '{"name":"shop","is_private":false,"requires":["shop_id"],"parents":["home"]}'
    api /screens --json '{"name":"order","is_private":true,"requires":["order_id"],"parents":["shop"]}'
    api /lookups --json '{"name":"shop_of_order","needs":["order_id"],"gives":"shop_id"}'
    api /links --json '{"name":"receipt","screen":"order","parameters":["order_id"]}'
    api '/links/receipt/trail?visitor=signed_in'

The app runs each step's lookups in order before it shows that screen, and keeps what they give:

```json
{"outcome":"trail","steps":[
  {"screen":"order","requires":["order_id"],"lookups":[]},
  {"screen":"shop","requires":["shop_id"],
   "lookups":[{"name":"shop_of_order","needs":["order_id"],"gives":"shop_id"}]},
  {"screen":"home","requires":[],"lookups":[]}]}
```

A lookup that's registered with `"is_private":true` needs signing in, and no signed-out trail uses
it.

The other outcomes are `sign_in_first`, if the link's screen is private or needs a private lookup,
and `stranded`. That has a `reason`: `unknown_screen`, `no_way_home`, or `missing_parameters` with
their names in `missing`.

For `sign_in_first`, the app shows its sign-in screen in place of the link's own, and `back` says
where back leads from there. The app follows it as it does `steps`. Signed out, `receipt` gets:

```json
{"outcome":"sign_in_first","back":[
  {"screen":"shop","requires":["shop_id"],
   "lookups":[{"name":"shop_of_order","needs":["order_id"],"gives":"shop_id"}]},
  {"screen":"home","requires":[],"lookups":[]}]}
```

That's the rest of the signed-in trail, with every lookup that those screens need. But whoever
presses back is still signed out, so `back` never has a private screen or lookup. If the rest of
that trail needs one, `back` takes the first parent that works without, or else is `home` alone.

Now propose that the shop needs a region too:

    api /proposals --json '{"screen":"shop","change":{"action":"replace","is_private":false,"requires":["shop_id","region"],"parents":["home"]}}'
    api /proposals/1/impact
    api /proposals/1/apply --json '{}'    # 409, with the same list

```json
{"stranded":[
  {"link":"receipt","link_id":1,"team":"platform","visitor":"signed_in","before":"trail",
   "after":"stranded","why":{"reason":"no_way_home","missing":[]}},
  {"link":"receipt","link_id":1,"team":"platform","visitor":"signed_out","before":"sign_in_first",
   "after":"stranded","why":{"reason":"no_way_home","missing":[]}}]}
```

Only the platform team can go ahead, by sending back three fields of each row:

    api /proposals/1/apply --json '{"strand":[
      {"link_id":1,"visitor":"signed_in","after":"stranded"},
      {"link_id":1,"visitor":"signed_out","after":"stranded"}]}'

An entry covers that link and visitor's row, unless its `after` has since become worse. So
`stranded` covers `sign_in_first`, but not the reverse. The body may be 1 MiB, and approving the
largest impact takes up to 800 KB without spaces.

A lookup is changed or removed in the same way:

    api /proposals --json '{"lookup":"shop_of_order","change":{"action":"replace","is_private":true,"needs":["order_id"],"gives":"shop_id"}}'

## Which lookup is run

Each parameter comes from the shallowest lookup that the visitor may use. What the link carries has
depth zero, and a lookup is one deeper than its deepest need. Of equally shallow ones, the one that
was registered first wins, in `back` as in a trail.

A replaced lookup keeps its place, and one that's removed and registered again is new. Lookups from
a build that didn't record this order rank by name, in byte order, ahead of all newer ones.

A new lookup can still change a published link's chain, even another team's: it may be shallower, or
let an older lookup run sooner. No report shows that, since an impact only lists who'd be stranded.

## Routes

Every route but `GET /healthz` takes a team's bearer token. A team's role is `app`, `feature` or
`platform`. An app only asks for trails. A feature team reads everything that's registered, and
changes its own. The platform team changes anyone's.

| Route | What it does |
|-|-|
| `GET /trail?screen=&has=&has=&visitor=` | The trail for any link. `has` names a parameter, and `visitor` is `signed_in` or `signed_out` |
| `GET /links/:name/trail?visitor=` | The same, for a published link |
| `GET`, `POST /screens`; `GET /screens/:name` | Screens. `parents` is in order of preference |
| `GET`, `POST /lookups`; `DELETE /lookups/:name` | Lookups. Adding or deleting one can't strand a published link, and one with an open proposal can't be deleted |
| `GET`, `POST /links`; `DELETE /links/:name` | Published links. Each gets an `id` that no other ever has. One that would strand a visitor is refused. A deleted one's name stays with its team |
| `GET /proposals?status=`, `GET /proposals/:id` | Proposals that are `open` (the default), `applied` or `withdrawn` |
| `POST /proposals` | Proposes a `replace`, as above, or `{"action":"remove"}`, for a `screen` or a `lookup` |
| `GET /proposals/:id/impact` | The links that it would strand now |
| `POST /proposals/:id/apply`, `/withdraw` | Closes it. `strand` approves rows of its impact, as above |
| `GET`, `POST /teams` | Platform only. A new team is `{"name":"orders","role":"feature"}` |
| `POST /teams/:name/token` | Platform only. Returns a new token, and ends the last one. For `platform` itself, it's 409 `uses_admin_token` |

A list has up to 100 `items`, and its `next` goes in `?after=`. An error is `{"error": …}`, often
with a `code`. A write that's repeated under the same `idempotency-key` header is done once, apart
from a request for a token.

A name is 1 to 64 of `a-z`, `0-9`, `_` and `-`. There may be 1,000 screens, 1,000 lookups and 5,000
links. A screen has up to 10 parents and 10 parameters, a lookup needs up to 5, and a published
link has 20. `GET /trail` takes up to 100 `has` values, and ignores those that aren't names, so an
app can pass on whatever a link carries.

## What's proved, and what's tested

src/rules.stet states the rules by name. The numbers below are those of the rules in NOTES.md.

**Proved** about a link's answer, for any visitor and any registry (all the screens and lookups):

- A trail starts at the link's screen, goes from parent to parent, ends at home, and has no screen
  twice. A signed-out trail has no private screen, and lists no private lookup. (1, 2, 5)
- Each screen's parameters come from the link or from the lookups listed up to that screen, and
  each of those is registered, and has what it needs by its turn. (3)
- Each lookup in a trail or in `back` is the first, in the registry's order, of the shallowest that
  the visitor may use for its parameter. None gives what the link carries.
- Each parent is the first one from which the trail could have been finished, and a trail is found
  whenever there is one. For a signed-out visitor, that counts public lookups alone. (4)
- A visitor is told `sign_in_first` just when the link's screen can't be shown while they're signed
  out, and signing in would get them a trail. Where `back` would lead has no part in that.
- A stranded visitor is given the right `reason`, and just the parameters that would be `missing`
  even after signing in.
- `back` ends at home, has no screen twice, and never has the link's own. It has no private screen
  or lookup, and its screens get their parameters as a trail's do. (11)
- `back` takes the first parent that's workable while signed out, each time, or is `home` alone if
  the link's screen has none. Its screens are the rest of the signed-in trail whenever all of those
  can be shown while signed out.
- Until some lookup is private, both kinds of visitor can get the same parameters, and only a
  private screen has anyone sign in.

**Proved** about published links (6). A change strands a visitor if they lose their trail, even
where signing in would get them one, or if they could have signed in for one and no longer can.

- An impact lists every published link and visitor that the change strands, once each, and no
  others. Every field of each row is right.
- A change to a screen or a lookup only strands a published link's visitor if the platform team's
  `strand` has that link's id and that visitor, with the outcome that they'd get or a worse one.
- A change is only refused with `would_strand` if it would strand a visitor who has no such entry.
- A screen is only replaced if each of its new parents is registered.
- Adding a screen or a private lookup strands nobody. Adding a public lookup is checked as a change.
- A link is only published if each kind of visitor gets a trail, or can sign in for one.
- A new route can't use the writable screens, lookups or links of src/access.stet by itself. It has
  to go through src/guard.stet, or the two handlers that publish and delete links.

**Where the proofs stop.** They're about calls that return, so they don't rule out a panic, or a
server that fails every request. They start from the registry and the links as they were read, and
from the caller's role as sign-in found it, and they end before the JSON. They can't see what a SQL
statement does, or what another program writes to the database. Working out what the registry would
be after a change (`Edit.applied_to`) is only tested, and both impacts and refusals rely on it.

**Checked on every call:** after a screen or a lookup is replaced or removed, or a public lookup
registered, the registry is read back. Unless it's the one that was checked, nothing is saved. The
database keeps home public and free of requirements, keeps links' names distinct, has each proposal
name a screen or a lookup, allows one open proposal for each, and stores no token for the team
`platform`. The search for `back` checks again that home can be shown.

**Only tested:**

- That the routes read the whole registry, pass on what was asked and send what was found, and that
  registering a screen or a private lookup only adds that to the registry. Drawn requests from four
  teams go to both the server and a plain model, which tries every path (src/plain.tests). Drawn
  registries go to both the search and that model.
- That a refused request saves nothing, so that a refused link isn't left published, and that a
  `would_strand` reply lists the right rows.
- That no two links ever have the same id, which a Postgres sequence sees to. Drawn requests come
  between an impact and its apply, and the model says what that approval still covers.
- That requests which race can't strand a link between them, take a removed screen's or link's name,
  rank a lookup ahead of one that's in use, close a proposal twice, or leave one open for a deleted
  lookup. This relies on Postgres's serializable transactions, and twelve pairs are raced.
- That a change which takes seconds is saved while links keep being published (test/slow_edit.py),
  and that trails are still answered while a team sends many changes at once (test/many_edits.py).
- That an apply gets any 403 first, then `unknown_parent`, and then `would_strand`, and the order
  of refusals for registering and deleting a lookup.
- That a proposal for a lookup has no bearing on a screen with the same name.
- That a private lookup never changes which chain a signed-out trail takes, and that a signed-in one
  takes the chain that it would if all were public.
- That `back` keeps the signed-in trail's chains of lookups, if those are public.
- Who may read and change what (7). Every route is tried as a feature team and as an app.
- That a removed screen's name stays with its team (9). Drawn teams register and remove one in turn.
- That a deleted link's name does too (9). Drawn teams publish and delete one in turn.
- That a token ends when it's replaced (8). Every route is tried with one that's replaced while the
  request's body arrives. A transaction that has already begun may still finish.
- That the steps for a leaked token end every token that its holder made. Their teams are drawn.
- That an unused parameter never changes a trail (10), so long as the request's address and headers
  fit in 32 KB. Drawn bytes are sent as `has` values.
- That `/healthz` follows a database that refuses, drops or stalls connections, in scenes and on
  the built program (test/outage.py).
- That the registry has its lookups in the order they were registered. Drawn ones come and go.
- That the order of a link's parameters changes nothing in its answer (10). Drawn links are asked
  for in every order.
- That no lookup is run twice, and that no request panics or runs too long. With every quota full
  and every trail 1,000 screens long, a trail or a `back` takes 30 to 40 ms, and checking a change
  about 1.3 s (test/largest.py).
