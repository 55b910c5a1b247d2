# Notes

## Open questions about the spec
None.

## What must always hold
1. Back always gets me home: a trail starts at the link's screen, goes from each screen to one of
   its parents, and ends at home.
2. Back never takes me round in a circle: no screen is on a trail twice.
3. No screen opens without what it needs: each required parameter comes from the link, or from
   registered lookups that can be run in the order given.
4. I go back to the first workable parent in my team's order, and am only told that there's no
   trail if there is none.
5. While I'm signed out, my trail has no private screen and never has my app run a private lookup,
   and each of its screens still gets what it needs.
6. No published link is stranded by surprise: a proposal lists exactly the links that it would
   strand, and a change only strands a link's visitor if the platform team approved that outcome,
   or a worse one, for that very link and visitor. That includes registering, changing or removing
   a lookup.
7. Only my team and the platform team can change or remove what my team registered.
8. Once my team's token has been replaced, the old one starts no more work, even for a request that
   was already arriving.
9. Only my team and the platform team can put a screen where my team's was.
10. A parameter that no screen or lookup uses never changes my trail, within the limits of 100
    parameters and of 32 KB for a request's address and headers.
11. Until some lookup is private, every trail is what it was before lookups could be private, apart
    from which of two equally shallow lookups it runs.
12. If I press back instead of signing in, I get home, and never land on the screen that asked me to
    sign in. I'm still signed out, so rules 2, 3 and 5 hold for `back` too.
13. Every link has the outcome that it had before answers had `back`, for both kinds of visitor.
14. The order of my link's parameters never changes my answer.
15. Only my team and the platform team can publish a link where my team's was.

## Other rules
- One service holds one app's screens. Its home screen is `home`, which is public, needs nothing,
  and can't be changed or removed.
- A signed-out visitor is told `sign_in_first` just when signing in would get them a trail, and the
  link's own screen can't be shown without it: it's private, or it requires a parameter that the
  link and public lookups can't supply. If it can be shown but has no way home, that's
  `no_way_home`.
- Every `sign_in_first` answer has `back`, and no other does. It's the rest of the signed-in trail,
  after the link's own screen, if a signed-out visitor can follow that. Otherwise it takes the first
  parent that's workable while signed out, with public lookups, or is `home` alone if there's none,
  even if that isn't one of the screen's parents.
- `back` doesn't skip over a private parent. If `order`'s only parent is the private `account`, it's
  `home`, even if `account` has a public parent.
- The link's own screen isn't shown before `back`, so none of its lookups have been run. One that a
  screen in `back` needs is listed in the first step that needs it, and the others are left out.
- A stranded visitor's `reason` and `missing` count every lookup, so `missing` never names what
  signing in would supply.
- A parent is workable if it can be shown, and also leads on to home without repeating a screen.
- A lookup is public unless it says `is_private`. A signed-out visitor's parents and chains are
  chosen with public lookups alone. A signed-in one's use both kinds, and favor neither.
- Registering a public lookup can turn `sign_in_first` into `no_way_home`. If it would for a
  published link, that's 409 `would_strand`, whoever asks, after any 400, `name_taken` or `full`.
  The team can register it as private, and then propose making it public.
- Any team's public lookup may spare a visitor signing in, even where another team's private lookup
  had asked for that. Nobody is told. If a published link then depends on it, only the platform team
  can approve taking it back.
- A parent has to be another registered screen when it's named, and again when a proposal that names
  it is applied, or that's a 422 `unknown_parent`. If it's removed after that, trails pass over it.
- An apply gets any 403 before `unknown_parent`, and that before `would_strand`. A refused proposal
  stays open, and its impact passes over a missing parent.
- A removed screen's name stays with the team that last owned it, and any other feature team gets
  409 `name_taken`. It isn't listed, and doesn't count toward the 1,000 screens. If that team or a
  platform team registers it again, the screen is theirs, and old links and children lead to it.
- Screens may be each other's parents.
- A screen or a lookup has one open proposal at a time. That belongs to its team, even if the
  platform team made it. Closed proposals are kept.
- A proposal names a `screen` or a `lookup`. Both, or neither, is a 400. A screen and a lookup may
  have the same name, and a proposal for one has no bearing on the other.
- A lookup's replacement gives all of `is_private`, `needs` and `gives`, under the rules for
  registering. The lookup keeps its name and its team. A removed lookup's name is free for any team.
- Deleting a lookup that has an open proposal is 409 `already_proposed`, after any 403 and before
  `would_strand`.
- A change strands a visitor who had a trail and now has none, even if signing in would get them
  one, and a visitor who was asked to sign in and now meets a dead end.
- A proposal that strands links may go ahead, but only if the platform team applies it, and
  `strand` covers each row of its impact as that then is. `would_strand` lists just the other rows.
- Only published links are protected. A change that strands any other is in no impact, and needs no
  approval.
- A report leaves out a link that only takes another way home or gets another `back`, and a visitor
  who was stranded already. A stranded link stays published until it's deleted.
- An entry of `strand` that covers nothing is ignored, and so is a repeat, but a feature team that
  sends any gets 403. A bare id, a missing or extra field, or an `after` of `trail` is a 400.
- Applying a proposal, deleting a lookup and registering a public one take turns. Each copy of the
  server runs two at once, and one for each team. One that waits 10 s for its team's turn, or for a
  free one, gets 429 `busy`. Registering a private lookup doesn't wait for a turn.
- If other writes keep making a change start over, they wait for it, for up to 10 s. In a crowded,
  busy registry it may still get 503, and can be retried.
- `GET /trail` ignores a `has` that isn't a name, even one that's empty or, like `%FC`, isn't UTF-8.
  It never respells one, and a repeat adds nothing. All of those count toward the 100. More is a
  400, and so is a `has` with a `%` that two hex digits don't follow.
- A request whose address and headers come to over 32 KB gets 414 or 431, on any route.
- A parameter that the link has is never looked up. README.md says which lookup gets any other.
- A lookup needs at least one parameter, and not the one that it gives.
- A link isn't edited. To change one, delete it and publish it again. Its trail is 404 meanwhile.
- A deleted link's name stays with the team that last owned it, whoever deleted it. Any other
  feature team gets 409 `name_taken`, just as if it were in use, so before `full` or a 422. It isn't
  listed, and doesn't count toward the 5,000 links. Names that an older build deleted are free.
- If that team or a platform team publishes the name again, the link is theirs, with a new id. A
  refused link neither reserves nor frees a name.
- Teams are trusted, and have no limits of their own. One can fill the quotas that all share, and
  nothing limits how often an app's token asks for trails.
- Teams aren't deleted, and what they register stays theirs.
- The team `platform` signs in by ADMIN_TOKEN alone, and a token that an older build made for it
  gets 401. Asking for one is 409 `uses_admin_token`, after any 403.
