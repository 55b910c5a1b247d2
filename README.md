# Where Back Leads

A deep link opens an app in the middle, and the back button still has to lead somewhere. This HTTP
service works out where. Teams register their app's *screens*, each with the parameters that it
requires and its parents in order of preference. They also register *lookups*, which get one
parameter from others, as a shop from an order.

An app then asks for a link's *trail*, which is the screens from the link's own back to `home`, for
a visitor who is signed in or signed out. The service only deals in parameters' names. The app has
the values, and runs the lookups.

Teams can also *publish* their links. Before a screen or a lookup changes, the service shows which
published links would be *stranded*, and only the platform team can let that happen.

## An example

You need Stet, Postgres 14 or later, and curl 7.82 or later. From the project's top, build the
server and start it on a new, empty development database:

    stet build
    export ADMIN_TOKEN=$(openssl rand -hex 16)    # the platform team's token
    DATA=$(mktemp -d) kit/bin/with-database tmp/main 2> server.log &
    until curl -sf -o /dev/null 127.0.0.1:8080/healthz; do sleep 1; done

    api() { curl -s -H "Authorization: Bearer $ADMIN_TOKEN" "127.0.0.1:8080$@"; echo; }

Register a public screen, a private one that needs signing in, and a lookup. None of these replies
has a body.

    api /screens --json '{"name":"shop","is_private":false,"requires":["shop_id"],"parents":["home"]}'
    api /screens --json '{"name":"order","is_private":true,"requires":["order_id"],"parents":["shop"]}'
    api /lookups --json '{"name":"shop_of_order","needs":["order_id"],"gives":"shop_id"}'

Publish a link to the order:

    api /links --json '{"name":"receipt","screen":"order","parameters":["order_id"]}'

```json
{"id":1}
```

### Getting a trail

Ask where back leads for a visitor who is signed in:

    api '/links/receipt/trail?visitor=signed_in'

```json
{"outcome":"trail","steps":[
  {"screen":"order","requires":["order_id"],"lookups":[]},
  {"screen":"shop","requires":["shop_id"],
   "lookups":[{"name":"shop_of_order","needs":["order_id"],"gives":"shop_id"}]},
  {"screen":"home","requires":[],"lookups":[]}]}
```

The app runs each step's lookups in order before it shows that screen, and keeps what they give.

A signed-out visitor can't be shown a private screen, or use a lookup that was registered with
`"is_private":true`. If the link's own screen needs either, they're asked to sign in:

    api '/links/receipt/trail?visitor=signed_out'

```json
{"outcome":"sign_in_first","back":[
  {"screen":"shop","requires":["shop_id"],
   "lookups":[{"name":"shop_of_order","needs":["order_id"],"gives":"shop_id"}]},
  {"screen":"home","requires":[],"lookups":[]}]}
```

The app shows its sign-in screen in place of the link's own, and follows `back` from there as it
does `steps`. That's the rest of the signed-in trail, with every lookup that those screens need. But
whoever presses back is still signed out, so `back` never has a private screen or lookup. If the
rest of that trail needs one, `back` takes the first parent that works without, or else is `home`
alone.

A link needn't be published to have a trail. This one lacks a parameter, so it's stranded:

    api '/trail?screen=order&has=shop_id&visitor=signed_in'

```json
{"outcome":"stranded","reason":"missing_parameters","missing":["order_id"]}
```

The other reasons are `unknown_screen` and `no_way_home`.

### Changing a screen

A screen or a lookup is changed by a proposal. Propose that the shop needs a region too:

    api /proposals --json '{"screen":"shop","change":{"action":"replace","is_private":false,"requires":["shop_id","region"],"parents":["home"]}}'

```json
{"id":1}
```

Its impact has a row for each published link and visitor that it would strand:

    api /proposals/1/impact

```json
{"stranded":[
  {"link":"receipt","link_id":1,"team":"platform","visitor":"signed_in","before":"trail",
   "after":"stranded","why":{"reason":"no_way_home","missing":[]}},
  {"link":"receipt","link_id":1,"team":"platform","visitor":"signed_out","before":"sign_in_first",
   "after":"stranded","why":{"reason":"no_way_home","missing":[]}}]}
```

Applying it with the body `{}` would be refused with 409 `would_strand` and the same rows. Only the
platform team can go ahead, by sending back three fields of each row as its approval:

    api /proposals/1/apply --json '{"strand":[
      {"link_id":1,"visitor":"signed_in","after":"stranded"},
      {"link_id":1,"visitor":"signed_out","after":"stranded"}]}'
    api '/links/receipt/trail?visitor=signed_in'

```json
{"outcome":"stranded","reason":"no_way_home","missing":[]}
```

An approval covers that link and visitor's row, unless its `after` has since become worse. So
`stranded` covers `sign_in_first`, but not the reverse.

A lookup is changed or removed in the same way:

    api /proposals --json '{"lookup":"shop_of_order","change":{"action":"replace","is_private":true,"needs":["order_id"],"gives":"shop_id"}}'

```json
{"id":2}
```

When you're done, `kill $!` stops the server and its database.

## Running it on your own database

The server keeps its data in Postgres, and creates its own tables. ADMIN_TOKEN has to be set, to at
least 16 bytes.

    DATABASE_URL=postgres://user@localhost/trails tmp/main

`stet build` also writes a file beside tmp/main whose name begins with `stet-tls`. If you copy
tmp/main, copy that to the same folder, since the server won't start without it.

The server listens on 127.0.0.1:8080, unless HOST and PORT say otherwise, and HOSTS lists the names
that it answers to. Any number of copies can share a database.

`GET /healthz` says 503 within ten seconds of losing the database, and 200 within ten seconds of its
return. It may also say 503 during a long check of a change, as with the largest registry, so have
a monitor ask again before it acts.

## Routes

Every route but `GET /healthz` takes a team's bearer token. A team's role is `app`, `feature` or
`platform`. An app only asks for trails. A feature team reads everything that's registered, and
changes its own. The platform team changes anyone's.

| Route | What it does |
|-|-|
| `GET /trail?screen=&has=&has=&visitor=` | The trail for any link. `has` names a parameter, and `visitor` is `signed_in` or `signed_out` |
| `GET /links/:name/trail?visitor=` | The same, for a published link |
| `GET`, `POST /screens`; `GET /screens/:name` | Screens. `parents` is in order of preference |
| `GET`, `POST /lookups`; `DELETE /lookups/:name` | Lookups. Adding or deleting one can't strand a published link, and one with an open proposal can't be deleted |
| `GET`, `POST /links`; `DELETE /links/:name` | Published links. Each gets an `id` that no other ever has. One that would strand a visitor is refused. A deleted one's name stays with its team |
| `GET /proposals?status=`, `GET /proposals/:id` | Proposals that are `open` (the default), `applied` or `withdrawn` |
| `POST /proposals` | Proposes a `replace`, as above, or `{"action":"remove"}`, for a `screen` or a `lookup` |
| `GET /proposals/:id/impact` | The links that it would strand now |
| `POST /proposals/:id/apply`, `/withdraw` | Closes it. `strand` approves rows of its impact, as above |
| `GET`, `POST /teams` | Platform only. A new team is `{"name":"orders","role":"feature"}` |
| `POST /teams/:name/token` | Platform only. Returns a new token, and ends the last one. For `platform` itself, it's 409 `uses_admin_token` |

A list has up to 100 `items`, and its `next` goes in `?after=`. An error is `{"error": …}`, often
with a `code`. A write that's repeated under the same `idempotency-key` header is done once, apart
from a request for a token.

A name is 1 to 64 of `a-z`, `0-9`, `_` and `-`. There may be 1,000 screens, 1,000 lookups and 5,000
links. A screen has up to 10 parents and 10 parameters, a lookup needs up to 5, and a published
link has 20. `GET /trail` takes up to 100 `has` values, and ignores those that aren't names, so an
app can pass on whatever a link carries.

A request's body may be 64 KiB. An apply's may be 1 MiB, and approving the largest impact takes up
to 800 KB without spaces.

## Which lookup is run

Each parameter comes from the shallowest lookup that the visitor may use. What the link carries has
depth zero, and a lookup is one deeper than its deepest need. Of equally shallow ones, the one that
was registered first wins, in `back` as in a trail.

A replaced lookup keeps its place, and one that's removed and registered again is new. Lookups from
a build that didn't record this order rank by name, in byte order, ahead of all newer ones.

A new lookup can still change a published link's chain, even another team's: it may be shallower, or
let an older lookup run sooner. No report shows that, since an impact only lists who'd be stranded.

## What's proved, and what's tested

src/rules.stet states the rules by name. The numbers below are those of the rules in NOTES.md.

### What's proved

These hold of a link's answer, for any visitor and any registry (all the screens and lookups):

- A trail starts at the link's screen, goes from parent to parent, ends at home, and has no screen
  twice. A signed-out trail has no private screen, and lists no private lookup. (1, 2, 5)
- Each screen's parameters come from the link or from the lookups listed up to that screen, and
  each of those is registered, and has what it needs by its turn. (3)
- Each lookup in a trail or in `back` is the first, in the registry's order, of the shallowest that
  the visitor may use for its parameter. None gives what the link carries.
- Each parent is the first one from which the trail could have been finished, and a trail is found
  whenever there is one. For a signed-out visitor, that counts public lookups alone. (4)
- A visitor is told `sign_in_first` just when the link's screen can't be shown while they're signed
  out, and signing in would get them a trail. Where `back` would lead has no part in that.
- A stranded visitor is given the right `reason`, and just the parameters that would be `missing`
  even after signing in.
- `back` ends at home, has no screen twice, and never has the link's own. It has no private screen
  or lookup, and its screens get their parameters as a trail's do. (11)
- `back` takes the first parent that's workable while signed out, each time, or is `home` alone if
  the link's screen has none. Its screens are the rest of the signed-in trail whenever all of those
  can be shown while signed out.
- Until some lookup is private, both kinds of visitor can get the same parameters, and only a
  private screen has anyone sign in.

These hold of published links (6). A change strands a visitor if they lose their trail, even
where signing in would get them one, or if they could have signed in for one and no longer can.

- An impact lists every published link and visitor that the change strands, once each, and no
  others. Every field of each row is right.
- A change to a screen or a lookup only strands a published link's visitor if the platform team's
  `strand` has that link's id and that visitor, with the outcome that they'd get or a worse one.
- A change is only refused with `would_strand` if it would strand a visitor who has no such entry.
- A screen is only replaced if each of its new parents is registered.
- Adding a screen or a private lookup strands nobody. Adding a public lookup is checked as a change.
- A link is only published if each kind of visitor gets a trail, or can sign in for one.
- A new route can't use the writable screens, lookups or links of src/access.stet by itself. It has
  to go through src/guard.stet, or the two handlers that publish and delete links.

**Where the proofs stop.** They're about calls that return, so they don't rule out a panic, or a
server that fails every request. They start from the registry and the links as they were read, and
from the caller's role as sign-in found it, and they end before the JSON. They can't see what a SQL
statement does, or what another program writes to the database. Working out what the registry would
be after a change (`Edit.applied_to`) is only tested, and both impacts and refusals rely on it.

### What's checked on every call

After a screen or a lookup is replaced or removed, or a public lookup registered, the registry is
read back. Unless it's the one that was checked, nothing is saved. The database keeps home public
and free of requirements, keeps links' names distinct, has each proposal name a screen or a lookup,
allows one open proposal for each, and stores no token for the team `platform`. The search for
`back` checks again that home can be shown.

### What's only tested

Many of these tests use drawn inputs, which Stet generates.

**The routes.** The tests check that each route reads the whole registry, passes on what was asked
and sends what was found, and that registering a screen or a private lookup only adds that to the
registry. They also check that a refused request saves nothing, that a `would_strand` reply lists
the right rows, and that refusals come in the right order. To do so, they send drawn requests from
four teams to both the server and a plain model, which tries every path. Drawn registries go to both
the search and that model.

**The choice of lookups.** The tests check that the registry has its lookups in the order they were
registered, and that no lookup is run twice. A private lookup never changes which chain a signed-out
trail takes, and a signed-in one takes the chain that it would if all were public. `back` keeps the
signed-in trail's chains, if those are public. Neither an unused parameter nor the order of a link's
parameters changes its answer (10).

**Who may do what.** Every route is tried as a feature team and as an app (7), and with a token
that's replaced while the request's body arrives (8). A transaction that has already begun may still
finish. The tests also check that the steps below for a leaked token end every token that its holder
made.

**Names and ids.** The tests check that a removed screen's or link's name stays with its team (9),
and that a proposal for a lookup has no bearing on a screen with the same name. A Postgres sequence
keeps any two links from having the same id. Drawn requests come between an impact and its apply,
and the model says what that approval still covers.

**Races.** Thirteen pairs of requests are sent at once. They can't strand a link between them, both
take a name, take a removed screen's or link's name, rank a lookup ahead of one that's in use, close
a proposal twice, or leave one open for a deleted lookup. This relies on Postgres's serializable
transactions.

**Load and outages.** The tests check that no request panics or runs too long. With every quota full
and every trail 1,000 screens long, a trail or a `back` takes 40 ms or less, and checking a change
about a second. A change that takes seconds is saved while links keep being published, and trails
are still answered while a team sends many changes at once. `/healthz` follows a database that
refuses, drops or stalls connections.

`stet prove --thorough` checks the proofs, and `stet test --thorough --scripts` runs the tests.
AGENTS.md says where each kind is.

## Upgrading from an older build

Stop every copy of an older build before you start this one.

A build from before private lookups would give them to signed-out visitors. It won't start on a
database that this one has opened, but one that's already running goes on.

A build from before deleted links kept their names does start, but it neither keeps nor respects
those names, takes a bare id as an approval, and settles ties between lookups its own way.

## If a platform token leaks

Whoever has ADMIN_TOKEN, or the token of any team whose role is `platform`, can add teams and make
other teams' tokens. So replacing the one that leaked isn't enough. To shut them out:

1. Stop every copy of the server, and start one that only you can reach, with a new ADMIN_TOKEN.
   While they can reach a copy, they can make new tokens as fast as you end the old ones.
2. With that ADMIN_TOKEN, read every page of `GET /teams`.
3. Call `POST /teams/:name/token` for each team but `platform`, whatever its role. Give your own
   teams their new tokens. A team that you don't know can't be deleted, so throw its token away.
4. Look through the screens, lookups, links and proposals for what they changed.
5. Start the other copies, each with the new ADMIN_TOKEN.
