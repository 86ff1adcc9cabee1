// A volunteer, drawn standing on the origin and about 120 units tall.
import ./cast { Volunteer, volunteer }
import ./smell { Person }

pub view Figure(person: Person, has_arms_up: Bool = false) {
  live who = volunteer(person)

  <g class="figure" class.arms-up={has_arms_up}>
    <path d="M-14-28V-5Q-22-4-21 0H-3V-18H3V0H21Q22-4 14-5V-28Z" fill="#3a3542"/>
    <Arm who={@who}/>
    <g transform="scale(-1 1)"><Arm who={@who}/></g>
    <path d="M-18-26V-52Q-18-67 0-67Q18-67 18-52V-26Z" fill={@who.shirt}/>
    <g transform="translate(0 -86)"><Head who={@who}/></g>
  </g>
}

// The head and shoulders.
pub view Portrait(person: Person) {
  <svg class="portrait" viewBox="-40 -128 80 84" aria-hidden="true"><Figure person={person}/></svg>
}

view Arm(who: Volunteer) {
  <g transform="translate(16 -56)">
    <g class="arm">
      <rect x="-5" y="0" width="10" height="36" rx="5" fill={who.skin}/>
      <path d="M-6.5 14V0a6.5 6.5 0 0 1 13 0V14Z" fill={who.shirt}/>
    </g>
  </g>
}

view Head(who: Volunteer) {
  <path d={who.hair.behind} fill={who.hair_color}/>
  <path d="M-20-3a5 5 0 1 0 0 9H20a5 5 0 1 0 0-9Z" fill={who.skin}/>
  <circle r="22" fill={who.skin}/>
  if who.trimming == :beard {
    <path d="M-22 2C-24 36 24 36 22 2Q17 11 9 8H-9Q-17 11-22 2Z" fill={who.hair_color}/>
    <ellipse cy="14" rx="8" ry="4.5" fill={who.skin} stroke="none"/>
  }
  <path d={who.hair.in_front} fill={who.hair_color}/>
  <path class="eyes" d="M-8-1V1M8-1V1"/>
  <path class="line" d="M-1 3Q4 6-1 7.5M-5 13Q0 16 5 13"/>
  <Trimmings who={who}/>
}

view Trimmings(who: Volunteer) {
  match who.trimming {
    :glasses => <path fill="#ffffff44" d="M-2 0a7 7 0 1 0 0 .1ZM2 0a7 7 0 1 1 0 .1ZM-2-1H2"/>
    :mustache => <path fill={who.hair_color} d="M0 8Q-9 4-15 13Q-6 17 0 11Q6 17 15 13Q9 4 0 8Z"/>
    :earrings => <path class="gold" d="M-23 7a4 4 0 1 0 .1 0ZM23 7a4 4 0 1 0 .1 0Z"/>
    :freckles => <path class="freckles" d="M-15 7h0M-11 9h0M-10 6h0M15 7h0M11 9h0M10 6h0"/>
    :bow_tie => <path fill="#e4572e" d="M0 27L-10 22V32L10 22V32Z"/>
    :plain | :beard => {}
  }
}
