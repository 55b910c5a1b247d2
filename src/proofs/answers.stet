// Why lookups that work by number work by name.
part of answers

spec fn are_lookups_of(app: Registry, chain: [LookupId], run: [Lookup]) -> Bool {
  chain.size == run.size
    and every at, id in chain { id < app.lookups.size and run[at] == app.lookups[id] }
}

proof fn holds_the_same(
  open: OpenLink,
  visitor: Visitor,
  chain: [LookupId],
  run: [Lookup],
  name: Text,
  number: Size,
) {
  require are_lookups_of(open.graph.named, chain, run)
  require open.graph.parameter_names.position(name) == number,
    open.visit(visitor).supply.is_held(chain, number)
  claim rules.is_held(open.link, run, name)
}

proof fn runs_the_same(open: OpenLink, visitor: Visitor, chain: [LookupId], run: [Lookup]) {
  require are_lookups_of(open.graph.named, chain, run), open.visit(visitor).supply.can_run(chain)
  claim open.by_name(visitor).can_run(run)
}

proof fn are_chosen_the_same(open: OpenLink, visitor: Visitor, chain: [LookupId], run: [Lookup]) {
  require are_lookups_of(open.graph.named, chain, run), open.visit(visitor).supply.are_chosen(chain)
  claim every lookup in run { open.by_name(visitor).is_first_shallowest(lookup) }

  prove every at, lookup in run { open.by_name(visitor).is_first_shallowest(lookup) } by {
    graph.ranks_the_same(open, visitor, chain[at])
  }
}
