// What follows from the rules for the panel's buttons.
part of panel

// Choosing a source for the preview changes nothing on air. Two panels that are the same on air
// then stay so, through any pictures and buttons, until a cut or an `:auto` with no transition
// running.
pub proof fn a_preview_stays_off_air(a: Panel, b: Panel, source: Source, button: Button) {
  require a.on_air() == b.on_air()
  claim a.pressed(:preview(source)).on_air() == b.on_air()
  claim a.advanced().on_air() == b.advanced().on_air()
  claim if a.transition is not none or button is not :cut | :auto(_, _) {
    a.pressed(button).on_air() == b.pressed(button).on_air()
  }
}
