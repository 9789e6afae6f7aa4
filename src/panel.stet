// The mixer's control panel: which sources are selected, and what its buttons do.
part proofs/panel

import ./caption { Band }
import ./inset { Inset }
import ./picture { Shape }
import ./transition { Effect, Frames, Transition }

// Cameras are numbered from 0.
pub type Source = black | camera(Size)

// Where the caption or the inset is shown. One that's cued is only on the preview, where it can be
// checked. One that's on air is on the program too.
pub type OverlayMode = off | cued | on_air

fn OverlayMode.is_on_program(self) -> Bool { self == :on_air }

fn OverlayMode.is_on_preview(self) -> Bool { self != :off }

pub type Button =
  | program(Source)       // Puts a source straight on air, and ends any transition.
  | preview(Source)       // Lines up the next source, once any transition has ended.
  | cut                   // Swaps the program and the preview, and ends any transition.
  | auto(Effect, Frames)  // Makes that swap gradually, unless a transition is already running.
  | caption(OverlayMode)
  | band(Band)           // Sets the caption's band, whether or not it's being shown.
  | choose_inset(Inset)  // Sets what the inset is, whether or not it's being shown.
  | inset(OverlayMode)

pub data Panel {
  program: Source = :black,
  preview: Source = :black,
  transition: Transition? = none,
  // A choice for the preview that's waiting for the transition to end.
  next_preview: Source? = none,
  caption: OverlayMode = :off,
  band: Band = :see_through,
  inset: Inset? = none,
  inset_mode: OverlayMode = :off,
} where next_preview is none or transition is not none

pub fn Panel.press(edit self, button: Button) {
  claim self == (old self).pressed(button)

  match button {
    :program(source) => {
      @program = source
      @end_transition()
    }
    :preview(source) => if @transition is none { @preview = source } else { @next_preview = source }
    :cut => @cut()
    :auto(effect, frames) => if @transition is none { @transition = Transition { effect, frames } }
    :caption(mode) => @caption = mode
    :band(band) => @band = band
    :choose_inset(chosen) => @inset = chosen
    :inset(mode) => @inset_mode = mode
  }
}

// Moves a transition on by one picture.
pub fn Panel.advance(edit self) {
  claim self == (old self).advanced()

  transition = @transition else return
  if transition.done + 1 < transition.frames {
    @transition = Transition { ..transition, done: transition.done + 1 }
  } else {
    @cut()
  }
}

internal fn Panel.program_has_caption(self) -> Bool { @caption.is_on_program() }

internal fn Panel.preview_has_caption(self) -> Bool { @caption.is_on_preview() }

// Returns the inset that the program shows, if there is one.
pub fn Panel.program_inset(self) -> Inset? {
  claim result == if @inset_mode is :off | :cued { none } else { @inset }

  if @inset_mode.is_on_program() { @inset } else { none }
}

// Returns the inset that the preview shows, if there is one.
pub fn Panel.preview_inset(self) -> Inset? {
  claim result == if @inset_mode is :cued | :on_air { @inset } else { none }

  if @inset_mode.is_on_preview() { @inset } else { none }
}

fn Panel.cut(edit self) {
  swap(edit @program, edit @preview)
  @end_transition()
}

fn Panel.end_transition(edit self) {
  if @next_preview.take() is some(source) { @preview = source }
  @transition = none
}

// The panel after a button has been pressed.
pub spec fn Panel.pressed(self, button: Button) -> Panel {
  match button {
    :program(source) => Panel {
      ..self,
      program: source,
      preview: @next_preview else @preview,
      transition: none,
      next_preview: none,
    }
    :preview(source) if @transition is none => Panel { ..self, preview: source }
    :preview(source) => Panel { ..self, next_preview: source }
    :cut => Panel {
      ..self,
      program: @preview,
      preview: @next_preview else @program,
      transition: none,
      next_preview: none,
    }
    :auto(effect, frames) => Panel {
      ..self,
      transition: @transition else Transition { effect, frames },
    }
    :caption(mode) => Panel { ..self, caption: mode }
    :band(band) => Panel { ..self, band }
    :choose_inset(chosen) => Panel { ..self, inset: chosen }
    :inset(mode) => Panel { ..self, inset_mode: mode }
  }
}

// The panel that the next picture uses. A transition's last picture is a cut.
pub spec fn Panel.advanced(self) -> Panel {
  running = @transition else return self
  if running.done == running.frames - 1 { return @pressed(:cut) }
  Panel { ..self, transition: Transition { ..running, done: running.done + 1 } }
}

// Just the settings that the program, the lamps and the sound depend on.
pub spec fn Panel.on_air(self) -> Panel {
  Panel {
    program: @program,
    preview: if @transition is none { :black } else { @preview },
    transition: @transition,
    caption: @caption,
    band: @band,
    inset: @inset,
    inset_mode: @inset_mode,
  }
}

// Whether the panel only selects what a studio with this many cameras, and this shape, can show.
pub spec fn Panel.fits(self, cameras: Int, shape: Shape) -> Bool {
  @program.fits(cameras)
    and @preview.fits(cameras)
    and (if @next_preview is some(waiting) { waiting.fits(cameras) })
    and if @inset is some(chosen) { chosen.source.fits(cameras) and chosen.fits(shape) }
}

pub spec fn Source.fits(self, cameras: Int) -> Bool {
  if self is :camera(camera) { camera < cameras } else { true }
}

pub spec fn Button.fits(self, cameras: Int, shape: Shape) -> Bool {
  match self {
    :program(source) | :preview(source) => source.fits(cameras)
    :choose_inset(chosen) => chosen.source.fits(cameras) and chosen.fits(shape)
    :cut | :auto(_, _) | :caption(_) | :band(_) | :inset(_) => true
  }
}
