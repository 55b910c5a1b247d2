// Why what the search finds by number is true by name.
part of graph

proof fn gets_the_same_within(
  open: OpenLink,
  visitor: Visitor,
  name: Text,
  number: Size,
  depth: Int,
) {
  spec (all, given) = (open.graph.lookups.all, open.signed_in.given)

  require open.graph.parameter_names.position(name) == number

  claim open.by_name(visitor).can_get_within(name, depth)
    == supply.can_get_within(all, visitor, given, number, depth)

  decreases depth

  if depth > 0 {
    prove every id, lookup in all {
      every at, need in lookup.needs {
        open.by_name(visitor).can_get_within(open.graph.named.lookups[id].needs[at], depth - 1)
          == supply.can_get_within(all, visitor, given, need, depth - 1)
      }
    } by {
      gets_the_same_within(open, visitor, open.graph.named.lookups[id].needs[at], need, depth - 1)
    }
  }
}

proof fn gets_the_same(open: OpenLink, visitor: Visitor, name: Text, number: Size) {
  spec (all, given) = (open.graph.lookups.all, open.signed_in.given)

  require open.graph.parameter_names.position(name) == number

  claim open.by_name(visitor).can_get(name) == supply.can_get(all, visitor, given, number)

  prove every depth: Size {
    open.by_name(visitor).can_get_within(name, depth)
      == supply.can_get_within(all, visitor, given, number, depth)
  } by {
    gets_the_same_within(open, visitor, name, number, depth)
  }
}

proof fn is_ready_the_same(open: OpenLink, visitor: Visitor, id: Size, depth: Int) {
  spec (all, given, named) =
    (open.graph.lookups.all, open.signed_in.given, open.graph.named.lookups)

  require id < all.size

  claim open.by_name(visitor).is_ready_at(named[id], depth)
    == supply.is_ready_at(all, visitor, given, all[id], depth)

  prove every at, need in all[id].needs {
    open.by_name(visitor).can_get_within(named[id].needs[at], depth)
      == supply.can_get_within(all, visitor, given, need, depth)
  } by {
    gets_the_same_within(open, visitor, named[id].needs[at], need, depth)
  }
}

pub proof fn ranks_the_same(open: OpenLink, visitor: Visitor, id: Size) {
  spec (all, given, named) =
    (open.graph.lookups.all, open.signed_in.given, open.graph.named.lookups)

  require supply.is_first_shallowest(all, visitor, given, id)

  claim open.by_name(visitor).is_first_shallowest(named[id])

  prove every depth: Size {
    open.by_name(visitor).can_get_within(named[id].gives, depth)
      == supply.can_get_within(all, visitor, given, all[id].gives, depth)
  } by {
    gets_the_same_within(open, visitor, named[id].gives, all[id].gives, depth)
  }

  prove every depth: Size {
    every other, lookup in all {
      open.by_name(visitor).is_ready_at(named[other], depth)
        == supply.is_ready_at(all, visitor, given, lookup, depth)
    }
  } by {
    is_ready_the_same(open, visitor, other, depth)
  }
}

proof fn allows_the_same(open: OpenLink, visitor: Visitor, name: Text, id: ScreenId) {
  spec (all, given) = (open.graph.lookups.all, open.signed_in.given)

  require open.graph.screen_names.position(name) == id

  claim open.by_name(visitor).is_allowed(name) == open.visit(visitor).is_allowed(id)

  prove every at, parameter in open.graph.named.screens[name].requires {
    open.by_name(visitor).can_get(parameter)
      == supply.can_get(all, visitor, given, open.graph.screens[id].requires[at])
  } by {
    gets_the_same(open, visitor, parameter, open.graph.screens[id].requires[at])
  }
}

spec fn Graph.stands_for(self, way: [ScreenId], names: [Text]) -> Bool {
  are_numbers_of(way, names, @screen_names)
}

proof fn has_the_same_parent(
  graph: Graph,
  child: Text,
  id: ScreenId,
  parent: Text,
  parent_id: ScreenId,
) {
  require graph.screen_names.position(child) == id, graph.screen_names.position(parent) == parent_id
  claim id < graph.screens.size
  claim rules.is_parent(graph.named, child, parent) == graph.screens[id].parents.has(parent_id)
}

proof fn is_the_same_way(open: OpenLink, visitor: Visitor, way: [ScreenId], names: [Text]) {
  require open.graph.stands_for(way, names), way.size > 0
  claim open.by_name(visitor).is_way_home(names[0], names)
    == open.visit(visitor).is_way_home(way[0], way)

  prove every at, name in names {
    open.by_name(visitor).is_allowed(name) == open.visit(visitor).is_allowed(way[at])
  } by {
    allows_the_same(open, visitor, name, way[at])
  }

  prove every at in 1..way.size {
    way[at - 1] < open.graph.screens.size
      and rules.is_parent(open.graph.named, names[at - 1], names[at])
        == open.graph.screens[way[at - 1]].parents.has(way[at])
  } by {
    has_the_same_parent(open.graph, names[at - 1], way[at - 1], names[at], way[at])
  }
}

proof fn works_the_same(
  open: OpenLink,
  visitor: Visitor,
  name: Text,
  behind: [ScreenId],
  names_behind: [Text],
) {
  require open.graph.stands_for(behind, names_behind)
  claim open.by_name(visitor).is_workable(name, names_behind)
    == (open.graph.screen_names.position(name) is some(id)
      and open.visit(visitor).is_workable(id, behind))

  prove every way: rules.Way {
    if open.by_name(visitor).is_way_home(name, way.screens)
        and every each in way.screens { not names_behind.has(each) } {
      open.graph.screen_names.position(name) is some(id)
        and open.visit(visitor).is_workable(id, behind)
    }
  } by {
    numbers = way.screens.map(each => open.graph.screen_names.position(each) else 0)
    is_the_same_way(open, visitor, numbers, way.screens)
    prove trails.avoids(trails.Way { screens: numbers }.screens, behind)
  }

  prove every way: trails.Way {
    if open.graph.screen_names.position(name) is some(id)
        and open.visit(visitor).is_way_home(id, way.screens)
        and trails.avoids(way.screens, behind) {
      open.by_name(visitor).is_workable(name, names_behind)
    }
  } by {
    names = open.graph.names_of(way.screens)
    is_the_same_way(open, visitor, way.screens, names)
    prove every each in rules.Way { screens: names }.screens { not names_behind.has(each) }
  }
}

// Leaving out removed parents doesn't change which of the others come first.
proof fn keeps_order(names: [Text], numbered: Set<Text>, rank: Int, named_rank: Int) {
  spec numbers = names.filter_map(name => numbered.position(name))

  require 0 <= rank < numbers.size, 0 <= named_rank <= names.size
  require every name in names[..named_rank] { numbered.position(name) != numbers[rank] }

  claim every name in names[..named_rank] {
    if numbered.position(name) is some(number) { numbers[..rank].has(number) }
  }
}

proof fn chooses_the_same(
  open: OpenLink,
  visitor: Visitor,
  behind: [ScreenId],
  names_behind: [Text],
  chosen: ScreenId,
  name: Text,
) {
  require open.graph.stands_for(behind, names_behind)
  require open.graph.screen_names.position(name) == chosen
  require open.visit(visitor).is_first_choice(behind, chosen)
  claim open.by_name(visitor).is_first_choice(names_behind, name)

  parents = open.graph.screens[behind[behind.size - 1]].parents
  names = open.graph.named.screens[names_behind[behind.size - 1]].parents
  named_rank = names.find(name) else return
  prove every rank, parent in parents {
    if parent == chosen and every preferred in parents[..rank] {
      not open.visit(visitor).is_workable(preferred, behind)
    } {
      every preferred in names[..named_rank] {
        not open.by_name(visitor).is_workable(preferred, names_behind)
      }
    }
  } by {
    keeps_order(names, open.graph.screen_names, rank, named_rank)
    prove every preferred in names[..named_rank] {
      not open.by_name(visitor).is_workable(preferred, names_behind)
    } by {
      works_the_same(open, visitor, preferred, behind, names_behind)
    }
  }
}

proof fn is_the_same_trail(open: OpenLink, visitor: Visitor, way: [ScreenId]) {
  require open.start is some(start) and open.visit(visitor).is_way_home(start, way)
  require every at in 1..way.size { open.visit(visitor).is_first_choice(way[..at], way[at]) }
  claim open.by_name(visitor).is_trail(open.graph.names_of(way))

  names = open.graph.names_of(way)
  is_the_same_way(open, visitor, way, names)
  prove every at in 1..way.size {
    open.by_name(visitor).is_first_choice(names[..at], names[at])
  } by {
    chooses_the_same(open, visitor, way[..at], names[..at], way[at], names[at])
  }
}

proof fn is_the_same_back(open: OpenLink, visitor: Visitor, start: ScreenId, back: [ScreenId]) {
  require open.start == start, open.visit(visitor).is_back(start, back)
  claim open.by_name(visitor).is_back(open.graph.names_of(back))

  (own, names) = (open.link.screen, open.graph.names_of(back))
  is_the_same_way(open, visitor, back, names)
  prove every parent in open.graph.named.screens[own].parents {
    open.by_name(visitor).is_workable(parent, [own])
      == (open.graph.screen_names.position(parent) is some(id)
        and open.visit(visitor).is_workable(id, [start]))
  } by {
    works_the_same(open, visitor, parent, [start], [own])
  }

  prove every at, id in back {
    if open.visit(visitor).is_first_choice([start] + back[..at], id) {
      open.by_name(visitor).is_first_choice([own] + names[..at], names[at])
    }
  } by {
    chooses_the_same(open, visitor, [start] + back[..at], [own] + names[..at], id, names[at])
  }
}
