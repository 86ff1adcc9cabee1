.judge { stroke: var(--ink); stroke-width: 3; stroke-linejoin: round; stroke-linecap: round }
.judge, .head, .wig, .nose { transition: transform 0.35s cubic-bezier(0.3, 1.5, 0.6, 1) }
.judge { transform-origin: 0 150px }
.head { transform-origin: 0 60px }

.skin { fill: #f5c3a0; transition: fill 0.4s }
.cheek { fill: #e0362c; opacity: 0.2; stroke: none }
.wig { fill: #f7f4ee }
.curl { fill: none; stroke: #b5aca6; stroke-width: 2.5 }
.pupils { stroke-width: 8 }
.lids { fill: none; stroke-width: 3.5 }
.brow-edges { fill: none; stroke-width: 11 }
.brows { fill: none; stroke: #e6e1da; stroke-width: 6 }

.waiting .head { animation: sway 5s ease-in-out infinite }

.sniffing { transform: rotate(-9deg) translateX(-12px); transition-timing-function: ease-out }
.sniffing .head { transform: rotate(9deg) }
.sniffing .nose { animation: flare 1.5s ease-in-out forwards }

.relieved .head { transform: rotate(7deg); animation: sway 2.5s ease-in-out infinite }
.relieved .cheek { opacity: 0.45 }

.delighted .head { animation: nod 0.5s ease-in-out 4 }
.delighted .wig { animation: blow-off 0.9s ease-out }
.doubtful .head { transform: rotate(-5deg) }
.spent .head { transform: translateY(6px) rotate(-4deg) }
.clothes-peg { fill: #e3b27a }

:is(.wincing, .gagging, .fainting) .skin { fill: #c6d672 }

.wincing { transform: rotate(7deg) }
.wincing .head { animation: shudder 0.11s 9 }
.wincing .nose { transform: rotate(12deg) scale(0.8, 1) }
.wincing .wig { transform: rotate(6deg) translateY(-4px) }

.gagging { transform: rotate(4deg) }
.gagging .head { animation: shudder 0.16s 6 }
.gagging .wig { transform: translateY(-24px) rotate(-7deg); animation: blow-off 0.9s ease-out }

.fainting { transform: translate(-34px, 2px) rotate(15deg); animation: swoon 1.3s ease-in-out }
.fainting .head { transform: rotate(12deg) }
.fainting .nose { transform: rotate(-14deg) }
.fainting .wig { transform: translate(8px, -6px) rotate(14deg) }

@keyframes sway { 50% { rotate: -2.5deg } }
@keyframes nod { 50% { translate: 0 7px } }
@keyframes shudder { 25% { translate: -3px 1px } 75% { translate: 3px -1px } }
@keyframes flare { 15%, 45% { scale: 1.14 } 30%, 58% { scale: 1 } 100% { scale: 1.35 } }
@keyframes blow-off { 45% { transform: translate(14px, -75px) rotate(24deg) } }
@keyframes swoon {
  0% { transform: translateY(-10px) }
  25% { transform: rotate(6deg) }
  55% { transform: rotate(-7deg) }
}
