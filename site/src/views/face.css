.white { fill: #fffaf0 }
.pupil { fill: var(--ink) }
.line { fill: none; stroke: var(--ink); stroke-width: 3.5; stroke-linecap: round }
.mouth { stroke: var(--cream); stroke-width: 4.5 }

.face { --lid: -10px; --brow: -38px; --slant: 0deg }
.asleep { --lid: 14px }
.cross { --lid: -9px; --brow: -33px; --slant: 16deg }
.flustered { --lid: -22px; --brow: -38px; --slant: -14deg }
.thoughtful { --lid: -14px; --brow: -37px; --slant: 4deg }
.smug { --lid: -7px; --brow: -39px; --slant: -5deg }
.sulky { --lid: -2px; --brow: -35px; --slant: -18deg }
.alarmed { --lid: -36px; --brow: -43px; --slant: -8deg }

.eyelid { fill: #c58049; stroke: var(--ink); stroke-width: 3; transform: translateY(var(--lid)) rotate(var(--slant)) }
.brow { stroke-width: 6; transform: translateY(var(--brow)) rotate(var(--slant)) }
.eyelid, .brow { transition: transform 0.18s }

.asleep .white { fill: #c58049 }
.asleep .pupil { fill: none }
