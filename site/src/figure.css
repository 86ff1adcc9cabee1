.figure { stroke: var(--ink); stroke-width: 2; stroke-linejoin: round; stroke-linecap: round }
.portrait { display: block; width: 100% }
.eyes { stroke-width: 4.5 }
.line { fill: none; stroke-width: 1.7 }
.gold { fill: var(--brass); stroke-width: 1.2 }
.freckles { stroke: #c4713d }

.arm { rotate: -14deg; transition: rotate 0.35s cubic-bezier(0.3, 1.5, 0.6, 1) }
.arms-up .arm { rotate: -142deg }
