/* The cab is dark whatever the device's theme, as a real desk is. */
.cab {
  display: grid;
  grid-template-columns: 8.6rem 1fr;
  gap: 0.4rem 0.9rem;
  align-items: center;
  border-color: #2c3440;
  background: #131b28;
  color: #e9edf2;
}

.cab dl { display: grid; grid-template-columns: auto 1fr; gap: 0.15rem 0.5rem; margin: 0; font-size: 0.85rem }
.cab dt { margin: 0; color: #9aa5b4; font-weight: 400 }
.cab dd { margin: 0; font-weight: 600; text-align: end; white-space: nowrap }
.cab dd.over { color: #ff8a7e }

.dial { width: 100% }
.dial text { fill: #9aa5b4; font-size: 8px; text-anchor: middle; dominant-baseline: central }
.dial line { stroke: #9aa5b4 }
.dial .rim, .dial .allowed, .dial .too-fast { fill: none; stroke: #2c3440; stroke-width: 5 }
.dial .allowed { stroke: #f2bd42 }
.dial .too-fast { stroke: #ff6f61; stroke-width: 9 }
.dial .needle, .dial circle { fill: #e9edf2 }
.dial.over .needle, .dial.over circle { fill: #ff6f61 }
.dial .reading { fill: #131b28; font-size: 15px; font-weight: 700 }

.replay { grid-column: 1 / -1; display: flex; align-items: center; gap: 0.5rem }
.replay input { flex: 1; min-width: 0; accent-color: #f2bd42 }
.replay select { width: auto }
.replay .clock { min-width: 2.4rem; font-size: 0.85rem; text-align: end }
