<style>
svg { font-family: system-ui, "Segoe UI", Helvetica, Arial, sans-serif; font-size: 14px; fill: #2b3140 }
.title { font-weight: 700 }
.caption { font-size: 16px; font-weight: 700 }
.quiet { fill: #666c7a }
.ruler { font-size: 10px; fill: #555b69 }
.name { font-size: 11px; text-anchor: middle; paint-order: stroke; stroke: #fff; stroke-opacity: .85; stroke-width: 3px; stroke-linejoin: round }
.grass { fill: #cfe39a; stroke: #9db36a }
.shadows { fill: #1b2a5c; stroke: #1b2a5c; stroke-width: .5; stroke-linejoin: round; opacity: .42 }
.building { fill: #d98b6a; stroke: #8a4a35; stroke-width: 1.5 }
.wall { fill: #8d8478; stroke: #5b544b }
.treetop { fill: #3f9b4f; fill-opacity: .55; stroke: #2a7239; stroke-width: 1.5 }
.trunk { fill: #5d4027 }
.sunless { fill: #1e2454 }
.on-map .building, .on-map .wall { fill: #c9c4b8; stroke: #5b544b; stroke-width: 1 }
.on-map .treetop { fill: none; stroke: #fff; stroke-width: 1; stroke-dasharray: 3 3 }
.on-map .trunk { fill: #c9c4b8 }
.spot { fill: #19c7a6; fill-opacity: .2; stroke: #fff; stroke-width: 1.5 }
.badge circle { fill: #fff; stroke: #0b7d69; stroke-width: 1.5 }
.badge text { fill: #0b7d69; font-size: 11px; font-weight: 700; text-anchor: middle }
.best circle { fill: #0b7d69; stroke: #fff }
.best text { fill: #fff }
.digits text { font-size: 27px; font-weight: 700; font-variant-numeric: tabular-nums }
.hand { stroke: #2b3140; stroke-linecap: round }
.sky { fill: #d9ebf7; stroke: #8fb4d1 }
.sun { fill: #ffc531; stroke: #e08e0b; stroke-width: 1.5 }
</style>
