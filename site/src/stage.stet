// The courtroom scene, and the judge's words under it.
import ./booth { Booth }
import ./cast { names_of }
import ./docket
import ./game
import ./judge { Judge }
import ./scene
import ./smell { Verdict }

pub view Stage() {
  live people = scene.occupants.map(occupant => occupant.person)
  live verdict = game.reaction?.verdict

  <svg
    class="stage"
    viewBox="0 0 800 300"
    role="img"
    aria-label="The judge is {scene.act.mood.name}. In the booth: {names_of(@people)}."
  >
    <Room/>
    <Booth
      people={scene.occupants}
      sign={scene.sign}
      verdict={@verdict}
      is_sniffing={game.is_sniffing}
    />
    <g transform="translate(655 120)">
      <Judge
        mood={scene.act.mood}
        soreness={F64(game.sniffs.size) / F64(docket.court.sniff_limit)}
      />
    </g>
    <Bench is_wilted={@verdict == some(:stinks)}/>
    if @verdict is some(verdict) { <Air verdict={verdict}/> }
  </svg>
  <p class="speech" role="status">
    <strong>{scene.act.headline}</strong>
    " "
    <span>{scene.act.remark}</span>
  </p>
}

// The room runs past both sides of the drawing, to fill a window that's wide and short.
view Room() {
  <rect x="-600" y="-40" width="2000" height="340" fill="#f0d9a8"/>
  <path class="wallpaper" d="M-600 90H1400"/>
  <rect class="wood" x="-600" y="190" width="2000" height="90" fill="#b9784a"/>
  <path class="panels" d="M-600 236H1400"/>
  <rect class="wood" x="-600" y="278" width="2000" height="40" fill="#7d4a33"/>
  <path class="wood" d="M572 240V74Q572 18 660 14Q748 18 748 74V240Z" fill="#8e2f35"/>
}

view Bench(is_wilted: Bool) {
  <g class="wood">
    <g class="flower" class.wilted={is_wilted} transform="translate(772 196)">
      <path class="stem" d={if is_wilted { "M0 0Q6-52-16-30" } else { "M0 0Q4-24 0-46" }}/>
      <g class="bloom">
        for petal in 0..6 {
          <ellipse cy="-10" rx="5.5" ry="8" transform="rotate({petal * 60})"/>
        }
        <circle r="5.5" fill="#f4bf42"/>
      </g>
      <path d="M-6-4H6Q4 4 10 14Q12 26 0 26Q-12 26-10 14Q-4 4-6-4Z" fill="#4a78c2"/>
    </g>
    <path d="M534 205L580 214V220L533 212Z" fill="#d9a066"/>
    <rect
      x="516"
      y="192"
      width="20"
      height="30"
      rx="4"
      fill="#6b3d28"
      transform="rotate(10 526 207)"
    />
    <rect x="506" y="232" width="284" height="80" fill="#96583a"/>
    <rect x="496" y="220" width="310" height="16" rx="4" fill="#6b3d28"/>
    <rect x="528" y="252" width="240" height="30" rx="4" fill="#f4bf42"/>
    <text class="plaque" x="648" y="273">"Court of Common Scents"</text>
  </g>
}

// What comes out of the horn.
view Air(verdict: Verdict) {
  for index, (x, y) in [(540, 132), (512, 78), (556, 62), (552, 180), (476, 50)] key index {
    <g transform="translate({x} {y})">
      match verdict {
        :stinks => <path
          class="air fume"
          style.animation-delay="{index * -500}ms"
          d="M-18 12a10 10 0 0 1-2-19a13 13 0 0 1 22-9a11 11 0 0 1 18 10a10 10 0 0 1-4 18a13 13 0 0 1-18 2a12 12 0 0 1-16-2Z"
        />
        :passes => <path
          class="air sparkle"
          style.animation-delay="{index * -500}ms"
          d="M0-13Q2-2 13 0Q2 2 0 13Q-2 2-13 0Q-2-2 0-13Z"
        />
      }
    </g>
  }
}
