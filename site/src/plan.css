.plan { display: grid; gap: 0.35rem }
svg { width: 100%; max-width: 22rem }

.square { fill: #f1d7a4; stroke: #cf8c52; stroke-width: 0.25 }
.lanes { fill: #d6a878 }
.ways { fill: none; stroke: #12807a; stroke-width: 0.35; stroke-linecap: round; stroke-linejoin: round }
.entrance { fill: var(--sheet); stroke: #12807a; stroke-width: 0.6 }
.pitch { fill: #c9372c }
.visitor { fill: #24407e }
