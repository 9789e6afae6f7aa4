// A check on the rule for the inset's place, that doesn't depend on its corner.
part of inset

// The inset is never cut off, and keeps at least its gaps from all four edges.
pub proof fn an_inset_keeps_its_distance(inset: Inset, shape: Shape, x: Int, row: Int) {
  require inset.fits(shape), inset.covers(shape, x, row)
  claim shape.width / 16 <= x < shape.width - shape.width / 16
  claim shape.height / 16 <= row < shape.height - shape.height / 16
}
