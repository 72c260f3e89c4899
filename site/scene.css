/* The picture. Its units are meters, so a length of 0.1px here is ten centimeters. */

.scene {
  display: block;
  width: 100%;
  cursor: crosshair;
  touch-action: none;
  user-select: none;
  stroke-linecap: round;
  stroke-linejoin: round;
}

.foam { fill: none; stroke: #d9f1ee; stroke-width: 0.08; opacity: 0.55; }

.rock { fill: #b06f4c; }
.strata { fill: #8c5038; opacity: 0.4; }
.cracks { fill: none; stroke: #66382a; stroke-width: 0.05; opacity: 0.5; }
.face-shade { fill: none; stroke: #5c3226; stroke-width: 1.3; opacity: 0.22; }
.rock-edge { fill: none; stroke: #66382a; stroke-width: 0.08; }
.soil { fill: none; stroke: #6b452f; stroke-width: 0.9; opacity: 0.6; }
.turf { fill: none; stroke: #8c9c48; stroke-width: 0.24; }
.tufts { fill: none; stroke: #79893c; stroke-width: 0.05; }

.pencil { fill: none; stroke: #35291f; stroke-width: 0.07; }
