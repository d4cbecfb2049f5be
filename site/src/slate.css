.stone { fill: #232f33; stroke: #8a6424; stroke-width: 4 }
.spoke { stroke: #fff; stroke-opacity: 0.09; stroke-width: 2 }
.clue { fill: none; stroke: var(--false-glow); stroke-linecap: round; stroke-linejoin: round }
