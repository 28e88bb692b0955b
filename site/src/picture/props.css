.shadow { fill: #0003; }
.leaf { fill: var(--leaf); stroke: #fff2; stroke-width: 2; }
.veins { stroke: #0002; stroke-width: 1.5; stroke-linecap: round; }
.lily { fill: #f6d3e4; stroke: #c98bac; stroke-width: 0.8; }
.waterline { fill: #0003; stroke: #fff3; }
.rock { fill: #59616f; }
.rock-top { fill: #8b93a0; }
.lichen { fill: #56795a; }
.reed-bed { fill: #17301c55; stroke: #b9d98a55; stroke-dasharray: 3 5; }
.blade { fill: #5c8a45; }
.blade.pale { fill: #94b45f; }
.cattail { fill: #8a5733; }
