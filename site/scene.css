/* The picture. Its units are meters, so a length of 0.1px here is ten centimeters. */

.scene {
  display: block;
  width: 100%;
  cursor: crosshair;
  touch-action: none;
  user-select: none;
  outline: none;
  stroke-linecap: round;
  stroke-linejoin: round;
}

.scene:is([data-tool="tug"], [data-tool="adjust"]) { cursor: grab; }

.foam { fill: none; stroke: #d9f1ee; stroke-width: 0.08; opacity: 0.55; }

.splash { fill: none; stroke: #fff; stroke-width: 0.1; animation: splash 0.45s ease-out forwards; }

.rock { fill: #b06f4c; }
.strata { fill: #8c5038; opacity: 0.4; }
.cracks { fill: none; stroke: #66382a; stroke-width: 0.05; opacity: 0.5; }
.face-shade { fill: none; stroke: #5c3226; stroke-width: 1.3; opacity: 0.22; }
.rock-edge { fill: none; stroke: #66382a; stroke-width: 0.08; }
.soil { fill: none; stroke: #6b452f; stroke-width: 0.9; opacity: 0.6; }
.turf { fill: none; stroke: #8c9c48; stroke-width: 0.24; }
.tufts { fill: none; stroke: #79893c; stroke-width: 0.05; }

.pencil { fill: none; stroke: #35291f; stroke-width: 0.07; }
.afterimage { stroke-width: 0.04; animation: fade-out 2.5s ease-in forwards; }
.scribble { opacity: 0.45; }
.cliff-sketch { fill: #b06f4c; opacity: 0.45; }
.cord-sketch { stroke: #fff; stroke-width: 0.1; }
.halo { fill: none; stroke: #fff; opacity: 0.45; }
.halo.doomed { stroke: #e02424; opacity: 0.6; }
.leash { stroke: #fff; stroke-width: 0.08; stroke-dasharray: 0.05 0.2; }
.cursor { fill: #35291f; stroke: #fff; stroke-width: 0.08; }
.handle { fill: #fffaf0b3; stroke: #1f7f86; stroke-width: 0.1; }
.grip { fill: #fff6; stroke: #fff; stroke-width: 0.09; }

.guide path { fill: none; stroke: #35291f; stroke-width: 0.1; stroke-dasharray: 0 0.35; opacity: 0.55; }

.caption, .callouts text {
  font-size: 16px;
  font-weight: 600;
  text-anchor: middle;
  fill: #35291f;
  stroke: #fffaf0;
  stroke-width: 5px;
  paint-order: stroke;
}

/* A caption's middle is at --x, unless that would bring its --letters within 30 cm of a side. */
.caption {
  --half-a-letter: 0.14px;
  --margin: calc(0.3px + var(--letters) * var(--half-a-letter));
  translate: clamp(var(--margin), var(--x), 100% - var(--margin));
}

.caption.refused { fill: #c11f1f; }

.callouts { animation: call-out 4s forwards; }
.callouts text { dominant-baseline: central; }
.leader { fill: #fffaf0; stroke: #35291f; stroke-width: 0.045; }

.cord { fill: none; }
.cord .edge { stroke: #573a17; }
.cord .twist { stroke: #85591d; }
.plain-strand .edge { stroke: #6d4919; }
.plain-strand .fiber { stroke-dasharray: 0.12 0.035; stroke-linecap: butt; }
.hitch-edge { stroke: #573a17; stroke-width: 0.2; }
.hitch { stroke: #d2a548; stroke-width: 0.13; }
.knot { fill: #d2a548; stroke: #573a17; stroke-width: 0.035; }
.fray { stroke: #a87a2c; stroke-width: 0.035; }
.peg { fill: #b9b3a6; stroke: #55493e; stroke-width: 0.05; }
.post { fill: #7b5636; stroke: #46301c; stroke-width: 0.04; }

.matting { fill: #dcb45c; opacity: 0.3; }
.weft { fill: none; stroke: #a3752a; stroke-width: 0.045; }
.floor .bark { stroke: #4b2f1a; stroke-width: 0.25; }
.floor .heartwood { stroke: #b98650; stroke-width: 0.15; }

.ladder { fill: none; stroke: #4b2f1a; stroke-width: 0.07; }
.limb { fill: none; }

@keyframes fade-out {
  from { opacity: 0.6; }
  to { opacity: 0; }
}

@keyframes call-out {
  0%, 100% { opacity: 0; }
  15%, 80% { opacity: 1; }
}

@keyframes splash {
  from { scale: 0.2; }
  to { scale: 1.4; opacity: 0; }
}
