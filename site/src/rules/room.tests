expect Counting.all.map(counting => length("−0.1(6)", counting)) == [5, 7, 9]

expect Counting.all.all(
  counting => length("0.125", counting) == 5 and length("1/29", counting) == 4
)

test "a table and the chart's axis both take 16 characters, but only the axis counts brackets" {
  expect Room.table_cell.fits("−0.002232142857(1)")
    and not Room.table_cell.fits("−0.002232142857(14)")
  expect Room.chart_axis.fits("−0.0022321428(5)") and not Room.chart_axis.fits("−0.0022321428(57)")
}
