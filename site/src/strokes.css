polyline {
  fill: none;
  stroke: currentColor;
  stroke-dasharray: var(--dashes, none);
  stroke-linecap: round;
  stroke-linejoin: round;
  stroke-width: var(--single);
}

/* A round cap would close the end of a double line, and run its dashes together. */
.double, .core { stroke-dasharray: var(--double-dashes, var(--dashes, none)); stroke-linecap: butt; }
.double { stroke-width: calc(var(--core) + 2 * var(--rail)); }
.core { stroke: var(--paper); stroke-width: var(--core); }
