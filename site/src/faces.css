.head { stroke: var(--outline); stroke-width: 2; stroke-linecap: round; stroke-linejoin: round }
.skin { fill: var(--skin) }
.trim { fill: var(--trim) }
.hat { fill: var(--hat) }
.white { fill: #fff }
.pole { stroke: var(--limb); stroke-width: 3 }
.gold { fill: #ffcf55 }
.pupil { fill: var(--outline); stroke: none }
.cheek { fill: #f0697a; stroke: none; opacity: 0.4 }
.line { fill: none; stroke-width: 3 }
.fine { stroke-width: 2 }
.monocle { fill: none; stroke: #c8901c; stroke-width: 2.5 }
.mood-triumphant .mouth { fill: #a3293c }

.eye { animation: blink 5s infinite }
.flag { animation: hoist 0.6s ease-out }
.bell { transform-origin: 0 -107px; animation: swing 1.4s ease-in-out infinite alternate }

@keyframes blink { 0%, 95%, 100% { scale: 1 } 97.5% { scale: 1 0.1 } }
@keyframes hoist { from { translate: 0 44px } }
@keyframes swing { from { rotate: -12deg } to { rotate: 12deg } }
