import ./fixtures { necked_pull, slipped, specimen_of, window }

test "moving the window gives what working the specimen afresh in that window would" {
  specimen = specimen_of(slipped(necked_pull(), 6, each(0.0, 0.1)))
  moved = each(window(0, 1), window(0, 10), window(3, 14), window(15, 17))
  dragged = Worked(specimen, 0.1).in_window(moved)
  expect Worked { ..dragged, specimen: Specimen { ..specimen, window: moved } }
    == Worked(Specimen { ..specimen, window: moved }, 0.1)
}
