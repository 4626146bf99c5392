.snow { fill: light-dark(#f7fafd, #1a2634) }
.slope { fill: light-dark(#e9f0f8, #202f41) }
.forest { fill: light-dark(#e8f1ef, #1a2d31) }
.contour { fill: none; stroke: light-dark(#d8e3ed, #2a3b4e); stroke-width: 2; stroke-linecap: round }
.rock { fill: light-dark(#cddbea, #344860) }
.shade { fill: light-dark(#b7c9dd, #2a3b50) }
.cap { fill: light-dark(#fff, #7f96b0) }
.river { fill: none; stroke: light-dark(#c3e0f2, #274b66); stroke-width: 11; stroke-linecap: round }
.tarn { fill: light-dark(#d6ebf8, #24435b); stroke: light-dark(#c3e0f2, #274b66); stroke-width: 5 }
.spruce { fill: light-dark(#b4cfc8, #2d4d4b) }
.path { fill: none; stroke: light-dark(#9aabbd, #5b7088); stroke-width: 3; stroke-dasharray: 0.1 9; stroke-linecap: round }
.north { fill: var(--muted-foreground); font-size: 20px; font-weight: 700; text-anchor: middle }
