// The mixer's control panel: which sources are selected, and what its buttons do.
import ./transition { Effect, Frames, Transition }

// Cameras are numbered from 0.
pub type Source = black | camera(Size)

pub type Button =
  | program(Source)       // Puts a source straight on air.
  | preview(Source)       // Lines up the next source.
  | cut                   // Swaps the program and the preview, and ends any transition.
  | auto(Effect, Frames)  // Makes that swap gradually, unless a transition is already running.

pub data Panel {
  program: Source = :black,
  preview: Source = :black,
  transition: Transition? = none,
}

pub fn Panel.press(edit self, button: Button) {
  match button {
    :program(source) => @program = source
    :preview(source) => @preview = source
    :cut => @cut()
    :auto(effect, frames) => if @transition is none { @transition = Transition { effect, frames } }
  }
}

// Moves a transition on by one picture.
pub fn Panel.advance(edit self) {
  transition = @transition else return
  if transition.done + 1 < transition.frames {
    @transition = Transition { ..transition, done: transition.done + 1 }
  } else {
    @cut()
  }
}

fn Panel.cut(edit self) {
  swap(edit @program, edit @preview)
  @transition = none
}

// Whether the panel only selects cameras that a studio with this many has.
pub spec fn Panel.fits(self, cameras: Int) -> Bool {
  @program.fits(cameras) and @preview.fits(cameras)
}

pub spec fn Source.fits(self, cameras: Int) -> Bool {
  if self is :camera(camera) { camera < cameras } else { true }
}
