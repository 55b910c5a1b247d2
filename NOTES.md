# Notes

## Open questions about the spec
None.

## What must always hold
1. Back always gets me home: a trail starts at the link's screen, goes from each screen to one of
   its parents, and ends at home.
2. Back never takes me round in a circle: no screen is on a trail twice.
3. No screen opens without what it needs: each required parameter comes from the link, or from
   registered lookups that can be run in the order given.
4. I go back to the first workable parent in my team's order, and am only told that there's no
   trail if there is none. A parent is workable if it can be shown, and also leads on to home
   without repeating a screen.
5. While I'm signed out, my trail has no private screen and never has my app run a private lookup,
   and each of its screens still gets what it needs.
6. No published link is stranded by surprise: a proposal lists exactly the links that it would
   strand, and a change only strands a link's visitor if the platform team approved that outcome,
   or a worse one, for that very link and visitor. That includes registering, changing or removing
   a lookup.
7. Only my team and the platform team can change or remove what my team registered.
8. Once my team's token has been replaced, the old one starts no more work, even for a request that
   was already arriving.
9. Only my team and the platform team can put a screen or a link where my team's was.
10. The order of my link's parameters never changes my answer. Nor does a parameter that no screen
    or lookup uses, within the limits of 100 parameters and of 32 KB for a request's address and
    headers.
11. If I press back instead of signing in, I get home, and never land on the screen that asked me to
    sign in. I'm still signed out, so rules 2, 3 and 5 hold for `back` too.

## Other rules
These are the rules that neither SPEC.md nor README.md gives.

### Answers
- A link whose own screen can be shown to a signed-out visitor, but has no way home for them, is
  `no_way_home`, even if signing in would get them a trail.
- Every `sign_in_first` answer has `back`, and no other does. It never skips over a private parent
  to that one's parents. So with no other workable parent it's `home` alone, even if that isn't one
  of the screen's parents. The link's own screen hasn't been shown, so `back` lists each lookup in
  the first of its steps that needs it, and leaves out those that only the link's own screen needs.
- A `has` that isn't a name is ignored even if it's empty or, like `%FC`, isn't UTF-8. It's never
  respelled, and a repeat adds nothing. All of those count toward the 100. More is a 400, and so is
  a `has` with a `%` that two hex digits don't follow.

### Screens, lookups and links
- One service holds one app's screens, and its `home` can't be changed or removed.
- Screens may be each other's parents. A parent has to be another registered screen when it's named,
  and again when a proposal that names it is applied, or that's a 422 `unknown_parent`. If it's
  removed in between or afterward, the screen still lists it, and trails and impacts pass over it.
- A lookup needs at least one parameter, and not the one that it gives. It's public unless it says
  `is_private`.
- Registering a public lookup can turn `sign_in_first` into `no_way_home`. If it would for a
  published link, that's 409 `would_strand`, whoever asks. The team can register it as private, and
  then propose making it public.
- Any team's public lookup may spare a visitor signing in, even where another team's private lookup
  had asked for that. Nobody is told. If a published link then depends on it, only the platform team
  can approve taking it back.
- A link isn't edited. To change one, delete it and publish it again. Its trail is 404 meanwhile.
- The name of a removed screen or a deleted link stays with the team that last owned it, whoever
  removed it, and any other feature team gets 409 `name_taken`. It isn't listed, and doesn't count
  toward a quota. If that team or a platform team uses it again, the new screen or link is theirs,
  and a screen's old links and children lead to it. A refused request neither reserves nor frees a
  name. A removed lookup's name is free, and so is that of a link that an older build deleted.

### Proposals
- A proposal names a `screen` or a `lookup`. Both, or neither, is a 400. A screen and a lookup may
  have the same name, and a proposal for one has no bearing on the other.
- A screen or a lookup has one open proposal at a time. That belongs to its team, even if the
  platform team made it. A proposal stays open if its apply is refused, and closed ones are kept.
- A lookup's replacement gives all of `is_private`, `needs` and `gives`, under the rules for
  registering. The lookup keeps its name and its team.
- Only published links are protected. An impact leaves out any other link, one that only takes
  another way home or gets another `back`, and a visitor who was stranded already. A stranded link
  stays published until it's deleted.
- `strand` has to cover each row of the impact as that is when the proposal is applied, and
  `would_strand` lists just the other rows. An entry that covers nothing is ignored, and so is a
  repeat, but a feature team that sends any gets 403. A bare id, a missing or extra field, or an
  `after` of `trail` is a 400.

### Which refusal comes first
- Registering or publishing gets any 400 first, and then `name_taken`. After that, a screen gets
  `unknown_parent` before `full`, a lookup gets `full` before `would_strand`, and a link gets `full`
  before the 422 `stranded`.
- Deleting a lookup gets any 403 first, then 409 `already_proposed`, and then `would_strand`.
- An apply gets any 403 before `unknown_parent`, and that before `would_strand`.

### Teams and load
- Teams are trusted, and have no limits of their own. One can fill the quotas that all share, and
  nothing limits how often an app's token asks for trails.
- What a team registers stays theirs.
- A token that an older build made for the team `platform` gets 401. Asking for a new one gets any
  403 before `uses_admin_token`.
- Applying a proposal, deleting a lookup and registering a public one take turns. Each copy of the
  server runs two at once, and one for each team. One that waits 10 s for its team's turn, or for a
  free one, gets 429 `busy`. Registering a private lookup doesn't wait for a turn.
- If other writes keep making a change start over, they wait for it, for up to 10 s. In a crowded,
  busy registry it may still get 503, and can be retried.
- A request whose address and headers come to over 32 KB gets 414 or 431, on any route.
