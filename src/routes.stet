// Lemmas about routes through one clay.
import ./board { Board, Clay, holds }
import ./grid { Cell }
import ./meaning { Route, are_joined, is_route, leads, touches }

proof fn route_joins_its_ends(coloring: Board, clay: Clay, route: Route) {
  require is_route(coloring, clay, route.cells)
  claim are_joined(coloring, clay, route.cells[0], route.cells[route.cells.size - 1])
}

pub proof fn joined_to_itself(coloring: Board, clay: Clay, cell: Cell) {
  require holds(coloring, cell, clay)
  claim are_joined(coloring, clay, cell, cell)

  route_joins_its_ends(coloring, clay, Route { cells: [cell] })
}

pub proof fn joined_one_further(coloring: Board, clay: Clay, from: Cell, to: Cell, next: Cell) {
  require are_joined(coloring, clay, from, to), touches(to, next), holds(coloring, next, clay)
  claim are_joined(coloring, clay, from, next)

  prove every route: Route {
    if leads(coloring, clay, route, from, to) { are_joined(coloring, clay, from, next) }
  } by {
    route_joins_its_ends(coloring, clay, Route { cells: route.cells + [next] })
  }
}

// Follows one route backward to the hub, and then the other out again.
pub proof fn joined_by_way_of(coloring: Board, clay: Clay, hub: Cell, from: Cell, to: Cell) {
  require are_joined(coloring, clay, hub, from), are_joined(coloring, clay, hub, to)
  claim are_joined(coloring, clay, from, to)

  prove every back: Route, out: Route {
    if leads(coloring, clay, back, hub, from) and leads(coloring, clay, out, hub, to) {
      are_joined(coloring, clay, from, to)
    }
  } by {
    route_joins_its_ends(coloring, clay, Route { cells: back.cells.reversed() + out.cells[1..] })
  }
}
