// Why counting crossings tells an arch's two sides apart. Each claim is shown a link at a time.
part of barrier

proof fn crossings_agree(arch: Arch, footings: Footings, cell: Cell, next: Cell, last: Size) {
  require arch.is_joined() and joins_the_banks(arch, footings) and last <= arch.chain.size + 1

  spec is_off_line = not is_level(cell, arch, footings)
  spec are_off_line = is_off_line and not is_level(next, arch, footings)
  spec is_odd = crosses_oddly(cell, arch, last)
  spec end = joint(arch, last)

  // No link is west of the first column, and none is east of the last.
  claim if column_of(cell) == 0 { not is_odd }
  claim if column_of(cell) == columns - 1 and is_off_line {
    is_odd == ((row_of(arch.from) <= row_of(cell)) != (row_of(end) <= row_of(cell)))
  }

  // A step east passes no link. After a step south, the two ways west have a strip of cells between
  // them, and a chain that goes into the strip has to come out, unless it ends there.
  claim if next == cell + 1 and column_of(next) > 0 and are_off_line {
    is_odd == crosses_oddly(next, arch, last)
  }

  claim if next == cell + columns and are_off_line {
    (is_odd != crosses_oddly(next, arch, last))
      == (is_west_of(arch.from, next) != is_west_of(end, next))
  }

  if last > 0 {
    crossings_agree(arch, footings, cell, next, last - 1)
    prove is_level(joint(arch, last - 1), arch, footings) and is_level(end, arch, footings)
  }
}
