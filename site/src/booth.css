.booth { stroke: var(--ink); stroke-width: 3; stroke-linejoin: round; stroke-linecap: round }
.glass { fill: #dcefec; transition: fill 0.4s }
.risers { stroke: #17403f22; stroke-width: 7; stroke-linecap: butt }
.glint { stroke: #fff9; stroke-width: 5 }
.frame { fill: #2a7470 }
.brass { fill: var(--brass) }
.pipe-edge { fill: none; stroke-width: 19 }
.pipe { fill: none; stroke: var(--brass); stroke-width: 13 }

text { stroke: none; text-anchor: middle; font-family: var(--font-heading) }
.sign { fill: var(--ink); font-size: 21px; font-weight: 700; letter-spacing: 0.08em; text-transform: uppercase }
.vacancy { fill: #3c6c69; font-size: 24px; font-style: italic }

.lamp { fill: var(--paper) }
.stinks .lamp { fill: var(--stink) }
.passes .lamp { fill: var(--fresh) }
.stinks .glass { fill: #c3da6b }

.placard rect { fill: var(--tone); stroke-width: 2 }
.placard text { fill: var(--ink); font-size: 16px; font-weight: 700 }
.waft { fill: none; stroke: var(--tone); animation: waft 1.6s ease-in-out infinite }
@keyframes waft { 50% { opacity: 0.5; translate: 0 -6px } }

.occupant { transition: translate 0.3s, scale 0.3s; animation: step-in 0.3s ease-out }
@keyframes step-in { from { opacity: 0; transform: translateY(16px) scale(0.8) } }
