// Why `Visit.walk_home` may try each screen just once.
part of trails

spec fn Visit.are_dead_ends(self, tried: [Bool], behind: [ScreenId]) -> Bool {
  every id, is_tried in tried {
    if is_tried { not @is_workable(id, behind) }
  }
}

// A way home that passed through `last` would go on through one of its parents.
proof fn no_way_through(
  visit: Visit,
  behind: [ScreenId],
  last: ScreenId,
  start: ScreenId,
  way: [ScreenId],
) {
  require last != home, last < visit.screens.size
  require every parent in visit.screens[last].parents {
    not visit.is_workable(parent, behind + [last])
  }

  require visit.is_way_home(start, way), avoids(way, behind)
  claim not way.has(last)

  if way.find(last) is some(at) {
    rest_of_way(visit, start, way, at)
    prove avoids(way[at + 1..], behind + [last])
  }
}

proof fn rest_of_way(visit: Visit, start: ScreenId, way: [ScreenId], at: Int) {
  require visit.is_way_home(start, way), 0 <= at < way.size, way[at] != home
  claim at + 1 < way.size and visit.screens[way[at]].parents.has(way[at + 1])
  claim visit.is_way_home(way[at + 1], way[at + 1..]) and not way[at + 1..].has(way[at])
}

proof fn backing_out_opens_nothing(
  visit: Visit,
  tried: [Bool],
  behind: [ScreenId],
  last: ScreenId,
) {
  require last != home, last < visit.screens.size
  require every parent in visit.screens[last].parents {
    not visit.is_workable(parent, behind + [last])
  }

  require visit.are_dead_ends(tried, behind + [last])
  claim visit.are_dead_ends(tried, behind)
  prove every id, is_tried in tried {
    if is_tried { not visit.is_workable(id, behind) }
  } by {
    prove every way: Way {
      if visit.is_way_home(id, way.screens) { not avoids(way.screens, behind) }
    } by {
      if avoids(way.screens, behind) { no_way_through(visit, behind, last, id, way.screens) }
    }
  }
}
