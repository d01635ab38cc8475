// Why the search in `cells_in` finds all the ice that's held, and no other.
part of held

// Every locked cell is marked, and every marked cell is held.
spec fn is_sound(marks: [Bool], ice: Ice) -> Bool {
  marks.size == cell_count and every cell in 0..cell_count {
    (marks[cell] or not ice.locked[cell]) and (not marks[cell] or is_held(cell, ice))
  }
}

// If this cell is marked, so is all that presses on it.
spec fn has_spread(cell: Cell, marks: [Bool], ice: Ice) -> Bool {
  require marks.size == cell_count

  not marks[cell]
    or every behind in 0..cell_count { marks[behind] or not presses_on(cell, behind, ice) }
}

proof fn locked_is_held(cell: Cell, ice: Ice) {
  claim if ice.locked[cell] { is_held(cell, ice) }

  prove if ice.locked[cell] { reaches_arch(cell, ice, Links { count: 0 }.count) }
}

proof fn pressing_is_held(ahead: Cell, behind: Cell, ice: Ice) {
  require is_held(ahead, ice) and presses_on(ahead, behind, ice)
  claim is_held(behind, ice)

  prove every links: Links {
    if reaches_arch(ahead, ice, links.count) { is_held(behind, ice) }
  } by {
    prove reaches_arch(ahead, ice, max(links.count, 0))
    spec longer = Links { count: max(links.count, 0) + 1 }
    prove reaches_arch(behind, ice, longer.count)
  }
}

proof fn none_is_missed(cell: Cell, marks: [Bool], ice: Ice) {
  require is_sound(marks, ice) and every other in 0..cell_count { has_spread(other, marks, ice) }
  claim if is_held(cell, ice) { marks[cell] }

  prove every links: Links {
    if reaches_arch(cell, ice, links.count) { marks[cell] }
  } by {
    none_is_missed_within(links.count, cell, marks, ice)
  }
}

proof fn none_is_missed_within(links: Int, cell: Cell, marks: [Bool], ice: Ice) {
  require is_sound(marks, ice) and every other in 0..cell_count { has_spread(other, marks, ice) }
  claim if reaches_arch(cell, ice, links) { marks[cell] }

  if links > 0 {
    prove every ahead in 0..cell_count {
      if reaches_arch(ahead, ice, links - 1) { marks[ahead] }
    } by {
      none_is_missed_within(links - 1, ahead, marks, ice)
    }
  }
}

spec fn has_arch_ahead(cell: Cell, ice: Ice) -> Bool {
  any arch in ice.arches {
    any link in arch.chain { column_of(cell) <= column_of(link) }
  }
}

proof fn arch_is_ahead(cell: Cell, ice: Ice, links: Int) {
  claim if reaches_arch(cell, ice, links) { has_arch_ahead(cell, ice) }

  if links > 0 {
    prove every ahead in 0..cell_count {
      if reaches_arch(ahead, ice, links - 1) { has_arch_ahead(ahead, ice) }
    } by {
      arch_is_ahead(ahead, ice, links - 1)
    }
  }
}
