svg { --ink: #17324d; display: block; overflow: visible; stroke-linecap: round; stroke-linejoin: round }

.head { fill: #e8b58c }
.missing { fill: none; stroke: currentColor; stroke-width: 1.5; stroke-dasharray: 4 4; opacity: .6 }
.missing .head { fill: none }

.frame { fill: none; stroke: #9fb3c4; stroke-width: 3 }
.pennant, .aboard .jacket { fill: #ffd23f }
.driver .aboard .jacket { fill: #e5484d }
.driver .aboard .head { fill: #a9714b }
.engine, .cap { fill: light-dark(#17324d, #9fb3c4) }
.legs { stroke: light-dark(#17324d, #9fb3c4); stroke-width: 7 }
.pupil { fill: var(--ink) }
.windshield { fill: #cdeeff }
.console, .keel { fill: #e6edf3 }
.eye { fill: #fff }
.tube { fill: #ff7a1a; stroke: #d95a00; stroke-width: 2 }
.rope { fill: none; stroke: #fff3e6; stroke-width: 2 }
.face { fill: none; stroke: var(--ink); stroke-width: 2.5 }
.foam { fill: none; stroke: #fff; stroke-width: 6 }

.sail, .jib, .hull { stroke: var(--ink); stroke-width: 1.5 }
.jib, .hull { fill: #fff }
.mast { fill: none; stroke: light-dark(#17324d, #9fb3c4); stroke-width: 2 }
.stripe { stroke-width: 3 }

.sun, .lamp { fill: light-dark(#ffd23f, #f6edc8) }
.cloud { fill: light-dark(#fff, #3d5678) }
.far-hill { fill: light-dark(#a9dcb4, #1f4a4a) }
.near-hill { fill: light-dark(#6cc287, #27614f) }
.tower { fill: #fff; stroke: #b9cfdf }
.band { fill: #e5484d }
