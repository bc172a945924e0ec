.sparkline { display: block; width: 11.5rem; height: 1.5rem; fill: color-mix(in oklab, var(--chart-1) 70%, var(--card)); }
