.wall, .trim, .slipper, .glove { stroke: var(--outline); stroke-width: 2; stroke-linejoin: round }
.shadow { fill: #33263a30 }
.wall { fill: var(--wall) }
.trim, .glove { fill: var(--trim) }
.slipper { fill: #ffb3bd }
.ribbon { stroke: #ffb3bd; stroke-width: 2.5; stroke-linecap: round }
.limb { fill: none; stroke: var(--limb); stroke-width: 5; stroke-linecap: round }
text { fill: #33263a; font: 700 21px var(--font-letters); text-anchor: middle }

.ghostly .wall { fill: #3c4380; stroke: #bdf3ff; stroke-width: 1.5; stroke-dasharray: 6 4 }
.ghostly .window { fill: none }
.ghostly text { fill: #e6fbff }

/* The feet turn about the ankle as the body lifts, so the toes stay on the ground. */
.body, .foot { transition: translate 0.5s, rotate 0.5s }
.foot { transform-origin: 26px -20px }
.stretching { translate: 0 -10px; animation: teeter 2.6s ease-in-out infinite alternate }
.rival .stretching { animation-delay: -1.9s }
.stretching .foot { rotate: 36deg }

.crown { transition: translate 0.45s cubic-bezier(0.3, 1.7, 0.6, 1) }
.storey { transform-origin: 0 34px; animation: rise 0.4s cubic-bezier(0.3, 1.5, 0.6, 1) }

@keyframes rise { from { scale: 0.85 0 } }
@keyframes teeter { from { rotate: -0.5deg } to { rotate: 0.5deg } }
