// Lemmas for the claims in chart.stet.

part of chart

spec fn are_opposite(corners: [Corner; 4], turned: [Corner; 4]) -> Bool {
  turned == [corners[2], corners[3], corners[0], corners[1]]
}

proof fn opposite_cell(chart: Chart, cell: Int) {
  require chart.is_within_limits(), 0 <= cell < chart.columns * chart.rows

  spec far = chart.columns * chart.rows - 1 - cell
  claim far % chart.columns == chart.columns - 1 - cell % chart.columns
  claim far / chart.columns == chart.rows - 1 - cell / chart.columns
}

proof fn refusals_agree(chart: Chart, corners: [Corner; 4], turned: [Corner; 4]) {
  require are_opposite(corners, turned)
  claim chart.refusal_of(turned) == chart.refusal_of(corners)

  if chart.is_within_limits() {
    grid = Mesh { corners, columns: chart.columns, rows: chart.rows }
    other = Mesh { ..grid, corners: turned }
    if grid.turns_one_way() {
      room_carries_over(chart, grid, other)
      room_carries_over(chart, other, grid)
    }
  }
}

proof fn room_carries_over(chart: Chart, grid: Mesh, turned: Mesh) {
  require chart.is_within_limits(), grid.columns == chart.columns, grid.rows == chart.rows
  require grid.is_turned_from(turned), turned.turns_one_way()

  spec cells = chart.columns * chart.rows
  claim if every cell in 0..cells { grid.has_room(cell % chart.columns, cell / chart.columns, 0) } {
    every cell in 0..cells {
      turned.has_room(cell % chart.columns, cell / chart.columns, 0)
    }
  }

  prove every cell in 0..cells {
    turned.has_room(cell % chart.columns, cell / chart.columns, 0)
      == grid.has_room((cells - 1 - cell) % chart.columns, (cells - 1 - cell) / chart.columns, 0)
  } by {
    opposite_cell(chart, cell)
    opposite_cells_agree(turned, grid, cell % chart.columns, cell / chart.columns)
  }
}

proof fn patches_agree(
  chart: Chart,
  corners: [Corner; 4],
  turned: [Corner; 4],
  cell: Int,
  patch: Patch,
  other: Patch,
) {
  require are_opposite(corners, turned),
    chart.refusal_of(corners) is none,
    0 <= cell < chart.columns * chart.rows
  require chart.is_patch_of(cell, patch, corners),
    chart.is_patch_of(chart.columns * chart.rows - 1 - cell, other, turned)
  claim other == patch

  grid = Mesh { corners, columns: chart.columns, rows: chart.rows }
  opposite_cell(chart, cell)
  opposite_cells_agree(
    grid,
    Mesh { ..grid, corners: turned },
    cell % chart.columns,
    cell / chart.columns,
  )
  prove chart.is_ink_of(cell, patch.ink / 257)
  prove chart.is_ink_of(cell, other.ink / 257)
  prove other.ink == patch.ink
  prove other.width / 2 == patch.width / 2
}
