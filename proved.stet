// Rules that are claimed of a use of the package, and not of one call, so each function here makes
// the real calls. Users can't import this.
import ./simulation { Simulation }
import ./studio { Effect, Frames, Panel, Source, Studio, Transition }

// A simulation asks for no memory of its own as it runs. This isn't claimed on `run_frame`, where
// it would also forbid the caller's `shoot` to allocate.
pub fn run_with_gray_cameras(edit simulation: Simulation, edit studio: Studio, microphone: [i16]) {
  require studio.setup == simulation.setup, studio.row == 0
  require microphone.size == simulation.setup.samples_per_frame
  claim never allocates

  simulation.run_frame(edit studio, microphone, (shot, edit line) => line.fill(u8.wrap(shot.frame)))
}

// An `:auto` of n frames leaves the outgoing source on the program bus for n - 1 pictures, and has
// swapped the buses in the next, for good.
pub fn run_transition(edit panel: Panel, effect: Effect, frames: Frames, pictures: Size) {
  require panel.transition is none
  claim (panel.transition is none) == (pictures >= frames)
  claim panel.program == if pictures < frames { old panel.program } else { old panel.preview }
  claim panel.preview == if pictures < frames { old panel.preview } else { old panel.program }

  panel.press(:auto(effect, frames))
  for done in 0..pictures {
    invariant if done < frames {
      panel == Panel { ..old panel, transition: Transition { effect, frames, done } }
    } else {
      panel == (old panel).pressed(:cut)
    }

    panel.advance()
  }
}

// Whatever the panel was doing, a source that's chosen for the program is the whole main picture,
// in the next picture and in every one after it. The inset and the caption stay as they're set.
pub fn choose_program(edit panel: Panel, source: Source, pictures: Size) {
  claim panel.program == source and panel.transition is none
  claim panel.inset == old panel.inset and panel.inset_mode == old panel.inset_mode
  claim panel.caption == old panel.caption and panel.band == old panel.band

  panel.press(:program(source))
  for _ in 0..pictures { panel.advance() }
}
