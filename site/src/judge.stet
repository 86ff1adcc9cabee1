// The judge, drawn with the middle of his face on the origin. judge.css moves him.
import ./acting { Mood }

data Face {
  brows: Literal,
  whites: Literal = "",
  pupils: Literal = "",
  lids: Literal = "",
  mouth: Literal,
  tongue: Literal = "",
}

const open_eyes: Literal =
  "M-35-14a10 10 0 1 0 20 0a10 10 0 1 0-20 0M5-14a11 11 0 1 0 22 0a11 11 0 1 0-22 0"

fn face_for(mood: Mood) -> Face {
  match mood {
    :waiting => Face {
      brows: "M-38-30L-14-27M4-31Q18-41 32-32",
      whites: open_eyes,
      pupils: "M-29-12h0M11-12h0",
      lids: "M-35-18H-15M5-18H27",
      mouth: "M-14 50Q2 43 18 51Q2 43-14 50",
    }
    :doubtful => Face {
      brows: "M-38-28L-14-23M4-36Q18-50 33-37",
      whites: open_eyes,
      pupils: "M-24-10h0M16-13h0",
      lids: "M-35-15H-15",
      mouth: "M-12 51Q6 51 24 42Q6 51-12 51",
    }
    :spent => Face {
      brows: "M-39-27L-16-34M5-34L32-26",
      whites: open_eyes,
      pupils: "M-26-10h0M15-10h0",
      lids: "M-35-14H-15M5-14H27M8 1Q17 5 26 0",
      mouth: "M-10 54Q2 39 16 54Q2 51-10 54Z",
    }
    :sniffing => Face {
      brows: "M-38-29Q-28-39-16-36M4-36Q18-40 30-29",
      lids: "M-35-15Q-25-7-15-15M5-15Q16-7 27-15",
      mouth: "M-5 50a5 4 0 1 0 10 0a5 4 0 1 0-10 0",
    }
    :relieved | :delighted => Face {
      brows: "M-38-30Q-28-38-16-34M4-34Q18-39 30-30",
      lids: "M-35-11Q-25-23-15-11M5-11Q16-23 27-11",
      mouth: "M-18 43Q4 47 27 35Q22 59 2 59Q-12 58-18 43Z",
    }
    :wincing => Face {
      brows: "M-39-34L-13-24M3-24L32-35",
      lids: "M-35-20L-17-13-35-7M28-21L7-13 28-6",
      whites: "M-20 43Q2 37 28 39Q36 48 28 58Q2 52-18 58Q-25 51-20 43Z",
      mouth: "M-22 50L31 48M-9 41V56M3 39V55M16 39V55",
    }
    :gagging => Face {
      brows: "M-41-36L-18-43M6-43L32-34",
      whites: "M-42-16a16 16 0 1 0 32 0a16 16 0 1 0-32 0M2-15a15 15 0 1 0 30 0a15 15 0 1 0-30 0",
      pupils: "M-21-18h0M11-14h0",
      mouth: "M-18 56Q-16 36 4 37Q26 36 27 56Q4 51-18 56Z",
      tongue: "M-9 49Q3 44 15 49Q17 83 1 83Q-13 82-9 49ZM3 50V67",
    }
    :fainting => Face {
      brows: "M-39-29L-17-36M5-36L31-28",
      lids: "M-33-22L-18-7M-18-22L-33-7M8-22L24-7M24-22L8-7",
      mouth: "M-16 52Q2 38 22 50Q2 50-16 52Z",
      tongue: "M6 48L19 49Q27 70 16 71Q6 71 6 48Z",
    }
  }
}

// His nose gets redder with every sniff, so `soreness` runs from 0 to 1.
pub view Judge(mood: Mood, soreness: F64) {
  live face = face_for(mood)

  <g class="judge {mood.name}">
    <path d="M-92 160Q-96 58-24 52H34Q104 58 100 160Z" fill="#3b3140"/>
    <path d="M-46 57L-34 160H-58L-68 68ZM56 57L46 160H70L78 68Z" fill="#b92f25"/>
    <path d="M-4 62L-18 104H1L4 72L7 104H26L12 62Z" fill="white"/>
    <g class="head">
      <path
        class="skin"
        d="M-46-10C-48-76 52-76 52-10C52 10 60 22 56 42C50 78-42 80-47 42C-50 22-46 10-46-10Z"
      />
      <ellipse class="cheek" cx="28" cy="16" rx="13" ry="9"/>
      <Wig/>
      <path d={@face.whites} fill="white"/>
      <path class="pupils" d={@face.pupils}/>
      <path class="lids" d={@face.lids}/>
      <path class="brow-edges" d={@face.brows}/>
      <path class="brows" d={@face.brows}/>
      <path d={@face.mouth} fill="#6e1f2a"/>
      <path d={@face.tongue} fill="#ef7f8f"/>
      <Nose soreness={soreness}/>
      if mood == :spent {
        <path
          class="clothes-peg"
          d="M-66-34L-56-35-51-8-50-36-40-35-43 34-50 35-52 4-54 35-61 34Z"
        />
      }
    </g>
  </g>
}

view Wig() {
  <g class="wig">
    <path d="M-56-22C-70-100 76-102 66-20Q50-26 40-46Q0-58-36-46Q-42-28-56-22Z"/>
    <path
      class="curl"
      d="M-30-56Q-30-70-20-77M-6-60Q-4-72 2-80M20-58Q26-68 26-77M44-50Q50-56 48-66"
    />
    for row in 0..5 {
      y = row * 21 - 32
      <rect x={-70 - row} y={y} width="30" height="23" rx="11.5"/>
      <rect x={44 + row} y={y} width={38 + row * 2} height="23" rx="11.5"/>
      <path class="curl" d="M{69 + row * 3} {y + 6}a5.5 5.5 0 1 0 5 7"/>
    }
  </g>
}

view Nose(soreness: F64) {
  outline = "M-5-13C-12 0-38-2-62 7C-88 17-80 41-52 38C-42 37-34 33-28 31C-14 38 6 28-3 15"

  <g class="nose">
    <path class="skin" d={outline}/>
    <path d={outline} fill="url(#sore-nose)" fill-opacity={0.25 + 0.75 * soreness}/>
    <ellipse cx="-27" cy="25" rx="9" ry="4" fill="#2b2024"/>
    <path d="M-68 18Q-62 12-52 11" fill="none" stroke="#ffffffaa"/>
    <linearGradient id="sore-nose">
      <stop offset="0.15" stop-color="#e0362c"/>
      <stop offset="1" stop-color="#e0362c" stop-opacity="0"/>
    </linearGradient>
  </g>
}
