// Why lookups that work by number work by name.
part of answers

spec fn are_lookups_of(app: Registry, chain: [LookupId], run: [Lookup]) -> Bool {
  chain.size == run.size
    and every at, id in chain { id < app.lookups.size and run[at] == app.lookups[id] }
}

proof fn joins_the_same(app: Registry, batches: [List<LookupId>], steps: [Step]) {
  require batches.size == steps.size
  require every at, step in steps { are_lookups_of(app, batches[at], step.lookups) }
  claim are_lookups_of(app, in_turn(batches), lookups_in(steps))

  if steps.size > 0 {
    joins_the_same(app, batches[..batches.size - 1], steps[..steps.size - 1])
  }
}

proof fn holds_the_same(
  open: OpenLink,
  chain: [LookupId],
  run: [Lookup],
  name: Text,
  number: Size,
) {
  require are_lookups_of(open.graph.named, chain, run)
  require open.graph.parameter_names.position(name) == number, open.supply.is_held(chain, number)
  claim rules.is_held(open.link, run, name)
}

proof fn runs_the_same(open: OpenLink, chain: [LookupId], run: [Lookup]) {
  require are_lookups_of(open.graph.named, chain, run), open.supply.can_run(chain)
  claim rules.can_run(open.graph.named, open.link, run)

  prove every at, lookup in run {
    every rank, need in lookup.needs { rules.is_held(open.link, run[..at], need) }
  } by {
    holds_the_same(open, chain[..at], run[..at], need, open.supply.lookups[chain[at]].needs[rank])
  }
}
