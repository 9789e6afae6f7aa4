// Rules that are claimed of a use of the package, and not of one call. Users can't import this.
import ./simulation { Simulation }
import ./studio { Studio }

// A simulation asks for no memory of its own as it runs. This isn't claimed on `run_frame`, where
// it would also forbid the caller's `shoot` to allocate.
pub fn run_with_gray_cameras(edit simulation: Simulation, edit studio: Studio, microphone: [i16]) {
  require studio.setup == simulation.setup, studio.row == 0
  require microphone.size == simulation.setup.samples_per_frame
  claim never allocates

  simulation.run_frame(edit studio, microphone, (shot, edit line) => line.fill(u8.wrap(shot.frame)))
}
