// Draws the ribbons.
import ../ears { Ear }
import ../layout { Layout }
import ../ribbons { Ribbon, Trail, spacing, ticks_per_sample }
import ../vector { Vector }
import ./svg { at }
import ./swung { color_of }

// Sliding the ribbons along by the ticks since the last sample keeps them moving at every frame.
pub view Sky(trail: Trail, ticks_since_sample: Int, layout: Layout) {
  live drift = spacing(layout) * F64(ticks_since_sample) / F64(ticks_per_sample)

  for ear in Ear.all {
    <g class="ribbons {ear.name}" transform="translate({(ear.side * @drift).to_fixed(1)} 0)">
      <Ribbons trail={trail} ear={ear} layout={layout}/>
    </g>
  }
}

view Ribbons(trail: Trail, ear: Ear, layout: Layout) {
  for i, ribbon in trail.ribbons(ear, layout) key i {
    <path
      class.growl={ribbon.instrument is :slat(_)}
      color={color_of(ribbon.instrument)}
      d={outline(ribbon)}
    />
  }
}

// This goes out along the top edge, and back along the bottom.
fn outline(ribbon: Ribbon) -> Text {
  var path = "M"
  for knot in ribbon.knots { path.add(" {at(knot.place - Vector { y: knot.radius })}") }
  for knot in reverse ribbon.knots { path.add(" {at(knot.place + Vector { y: knot.radius })}") }
  path + " Z"
}
