import ./river_file

test "a town's mark follows any other" {
  valley = river_file.parse("""
    start 2024-03-01
    gauge     alder to=lake travel=0 usual=4
    reservoir lake  capacity=9 release=5 stored=0 supply=3
    """)
  marks = [
    Mark { supplied: true },
    Mark { flow: true, supplied: true },
    Mark { stored: true, supplied: true },
    Mark { flow: true, stored: true, supplied: true },
  ]
  expect format(valley, 1, List.filled(4, Figures { flow: 5, stored: 1, supplied: 3 }), marks)
    == """
      date,flow,stored,supplied,estimated
      2024-03-01,5,1,3,supplied
      2024-03-02,5,1,3,flow+supplied
      2024-03-03,5,1,3,stored+supplied
      2024-03-04,5,1,3,both+supplied

      """
}
