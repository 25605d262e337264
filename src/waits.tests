import ./plugs { SmallOrderedPlug, SmallTilt, model_depth, model_lag }

// The claims cover the leads' contacts. The search and near ties go by their probes.
test "the probes of a contact's leads give the model's lag" (
  small: SmallOrderedPlug,
  drawn: SmallTilt,
) {
  plug = small.design()
  tilt = drawn.tilt()
  turn = touch.rotation(touch.lean_vector(tilt))
  waits = Waits.new(plug)
  for index, contact in plug.contacts {
    last = waits.leads_for(index).map(lead => lead.arrival(turn).depth).max()
    lag = model_lag(plug, tilt, contact)
    expect (last is none) == (lag is none)
    if last is some(made) and lag is some(expected) {
      expect (model_depth(tilt, contact.tip, contact.face) - made - expected).abs() < 1e-12
    }
  }
}
