// The cases of the ticket that added the solid band, as the package's users see them.
import ../studio { Band, Panel, Setup, Shape, Studio }

test "a new studio's band is see-through, and its button changes nothing else on the panel" {
  var mixer =
    Studio.new(Setup { shape: Shape { width: 1, height: 1 }, cameras: 0, samples_per_frame: 0 })
  expect mixer.panel.band == :see_through
  for band in [Band.solid, :solid, :see_through] {
    mixer.press(:band(band))
    expect mixer.panel == Panel { band }
  }
}
