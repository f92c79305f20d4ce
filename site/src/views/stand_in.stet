// A drawing to stand in for the picture. It's made up from the shot's number, so that it changes
// at each cut, and it has people in it if anyone speaks during the shot.
import random
import ../state/desk

data Composition { hue: Int, horizon: Int, sun: Int, hills: Text, people: List<Int>, size: F64 }

pub view StandIn(frame: Int) {
  live number = desk.episode.shot_number(frame)
  live shot = desk.episode.shot(@number)
  live picture =
    compose(@number, desk.episode.lines.any(line => line.overlaps(@shot.start, @shot.end)))

  // The camera drifts through each shot, so that playing doesn't look like a still.
  live drift = -14.0 * F64(frame - @shot.start) / F64(@shot.size())

  <svg class="stand-in" viewBox="0 0 160 90" aria-hidden="true" style.--hue={@picture.hue}>
    <circle class="sun" cx={@picture.sun} cy={@picture.horizon - 22} r="7"/>
    <path
      class="hills"
      d={@picture.hills}
      transform="translate({@drift / 2.0} {@picture.horizon})"
    />
    <rect class="ground" y={@picture.horizon} width="160" height="90"/>
    <ellipse class="glint" cx={@picture.sun} cy={@picture.horizon + 5} rx="13" ry="0.6"/>
    <ellipse class="glint" cx={@picture.sun + 2} cy={@picture.horizon + 9} rx="7" ry="0.6"/>
    for i, x in @picture.people key i {
      <g class="person" transform="translate({F64(x) + @drift} 91) scale({@picture.size})">
        <ellipse cy="-35" rx="6" ry="7.5"/>
        <path d="M-16 0C-16-20-13-23-3-26V-30H3V-26C13-23 16-20 16 0Z"/>
      </g>
    }
  </svg>
}

fn compose(shot_number: Int, has_people: Bool) -> Composition {
  var dice = random.new(u64.wrap(shot_number))
  ridge = List.filled_by(10, i => "L{i * 20} {-dice.below(16)}").join("")
  people: List<Int> = if dice.below(2) == 0 { [52, 122] } else { [55 + dice.below(60)] }
  Composition {
    hue: 170 + shot_number * 67 % 170,
    horizon: 48 + dice.below(16),
    sun: 20 + dice.below(120),
    hills: "M0 1{ridge}V1Z",
    people: if has_people { people } else { [] },
    size: 1.0 + dice.float() * 0.7,
  }
}
