// The glass booth, the people in it, and the horn that carries its air to the judge.
import ./figure { Figure }
import ./smell { Person, Role, Verdict }

const middle = 220.0
const floor = 274.0
const riser_height = 48.0

pub data Occupant { key person: Person, placard: Role? }

data Spot { x: F64, y: F64, scale: F64 }

// People stand in up to three rows, like a choir. The back row comes first, so it's drawn first.
fn spot_for(index: Int, count: Int) -> Spot {
  (rows, scale) = if count <= 5 { (1, 1.35) } else if count <= 11 { (2, 1.12) } else { (3, 0.95) }
  row = index * rows / count
  first = (row * count).ceil_div(rows)
  in_row = ((row + 1) * count).ceil_div(rows) - first
  offset = F64(index - first) - F64(in_row - 1) / 2.0
  elbow_room = if count <= 3 { 80.0 } else { 51.0 }
  Spot {
    x: middle + offset * elbow_room * scale,
    y: floor - F64(rows - 1 - row) * riser_height,
    scale,
  }
}

pub view Booth(people: [Occupant], sign: Str, verdict: Verdict?, is_sniffing: Bool) {
  <g class="booth" class.stinks={verdict == some(:stinks)} class.passes={verdict == some(:passes)}>
    <Horn/>
    <rect class="glass" x="30" y="42" width="380" height="238"/>
    <path class="risers" d="M32 178H408M32 226H408"/>
    <path class="glint" d="M44 112L100 56M44 136L124 56M372 262L398 236"/>
    for index, occupant in people {
      spot = spot_for(index, people.size)
      <g class="occupant" style.translate="{spot.x}px {spot.y}px" style.scale={spot.scale}>
        <Figure person={occupant.person} has_arms_up={is_sniffing or verdict == some(:stinks)}/>
        if occupant.placard is some(role) { <Placard role={role}/> }
      </g>
    }
    if people.is_empty() {
      <text class="vacancy" x={middle} y="122">"Pick some volunteers below"</text>
    }
    <path class="frame" d="M22 36H34V280H22ZM406 36H418V280H406Z"/>
    <path class="frame" d="M14 274H426V290H14ZM14 28H426V48H14Z"/>
    <rect class="lamp" x="115" y="12" width="210" height="36" rx="18"/>
    <text class="sign" x={middle} y="37.5">{sign}</text>
  </g>
}

view Placard(role: Role) {
  <g class="placard {role.name}">
    <path class="waft" d="M-33-70q-7-8 0-16t0-16t0-16M33-70q7-8 0-16t0-16t0-16"/>
    <rect x="-34" y="-46" width="68" height="23" rx="3"/>
    <text y="-29">{role.label}</text>
  </g>
}

view Horn() {
  pipe = "M410 200H432Q448 200 448 184V156Q448 140 464 140"

  <path class="pipe-edge" d={pipe}/>
  <path class="pipe" d={pipe}/>
  <path class="brass" d="M462 132Q500 132 520 102V178Q500 148 462 148Z"/>
  <ellipse class="brass" cx="520" cy="140" rx="11" ry="38"/>
  <ellipse cx="522" cy="140" rx="5" ry="29" fill="#6b4a14" stroke="none"/>
}
