// The mixer's control panel: which sources are selected, and what its buttons do.

// Cameras are numbered from 0.
pub type Source = black | camera(Size)

pub type Button =
  | program(Source)  // Puts a source straight on air.
  | preview(Source)  // Lines up the next source.
  | cut              // Swaps the program and the preview.

pub data Panel { program: Source = :black, preview: Source = :black }

pub fn Panel.press(edit self, button: Button) {
  match button {
    :program(source) => @program = source
    :preview(source) => @preview = source
    :cut => swap(edit @program, edit @preview)
  }
}

// Whether the panel only selects cameras that a studio with this many has.
pub spec fn Panel.fits(self, cameras: Int) -> Bool {
  @program.fits(cameras) and @preview.fits(cameras)
}

pub spec fn Source.fits(self, cameras: Int) -> Bool {
  if self is :camera(camera) { camera < cameras } else { true }
}
