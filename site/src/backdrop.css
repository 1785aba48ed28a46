.sky, .dusk, .stars { position: absolute; inset: 0; width: 100%; height: 100%; overflow: hidden }
.sky { background: linear-gradient(#7fc4e8, #cdebf2 60%, #fdf3d8) }
.dusk { background: linear-gradient(#7a83c9, #f0a9a8 55%, #ffd58e); transition: opacity 1.5s }

.stars {
  background: linear-gradient(#14143a, #2f2a66 60%, #5b4483);
  fill: #fff4cf;
  opacity: 0;
  transition: opacity 1.5s;
}

.night .stars { opacity: 1 }

.sun {
  position: absolute;
  left: 7%;
  width: min(6rem, 14vw);
  aspect-ratio: 1;
  border-radius: 50%;
  background: #fff2bd;
  box-shadow: 0 0 4rem 1.5rem #fff2bd99;
  transition: top 1.5s;
}

.cloud { position: absolute; overflow: visible; fill: #fff; opacity: 0.75; animation: drift 40s ease-in-out infinite alternate }
.cloud-0 { top: 20%; left: 9%; width: 13% }
.cloud-1 { top: 8%; left: 46%; width: 9%; animation-delay: -25s }
.cloud-2 { top: 42%; left: 56%; width: 11%; animation-delay: -10s }
.cloud-3 { top: 50%; left: -2%; width: 8%; animation-delay: -32s }

.far, .house, .panes, .road, .pavement { transition: fill 1.5s }
.far { fill: #8a86b84d }
.tint-0 { fill: #e6c3ae }
.tint-1 { fill: #c5bdd6 }
.tint-2 { fill: #ecd9b0 }
.panes { fill: #ffffffa0 }
.road { fill: #a8917f }
.pavement { fill: #d3bfa2 }
.cobbles { stroke: #ffffff1f; stroke-width: 9; stroke-dasharray: 16 14; stroke-linecap: round }
.night .road { fill: #2a2547 }
.night .pavement { fill: #62588a }
.night .cobbles { stroke: #ffffff0d }
.night .far { fill: #2b265866 }
.night .house { fill: #3f376b }
.night .tint-1 { fill: #473e76 }
.night .panes { fill: #ffd98a99 }

@variant narrow { .moon { display: none } }

@keyframes drift { to { translate: 70% } }
