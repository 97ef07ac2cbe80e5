// How sharp or flat her own swing is in each ear, and how loud.
import ../ears { Ear, Heard }
import ../mix { Voice }

// The meter runs this many cents either way.
const range = 60.0

pub view Waver(voice: Voice?) {
  <div class="waver" role="img" aria-label="How the pitch bends in each ear">
    for ear in Ear.all {
      <span>"{ear.title} ear"</span>
      <div class="meter {ear.name}">
        if voice is some(own) { <Bead heard={own.heard_by(ear)}/> }
      </div>
    }
    <p><span>"leaving ♭"</span><span>"♯ nearing"</span></p>
  </div>
}

view Bead(heard: Heard) {
  live percent = 50.0 + 50.0 * (heard.cents() / range).clamp(-1.0, 1.0)

  <i
    class.sharp={heard.pitch > 1.0}
    style.left="{@percent.round_to(1)}%"
    style.scale="{(0.5 + heard.loudness).round_to(2)}"
  ></i>
}
