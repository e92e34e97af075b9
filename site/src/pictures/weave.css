path { fill: none; stroke-linecap: round }

/* Daylight shows through where a thread is missing. */
.gaps { stroke: #fffaf0; stroke-width: 10 }
.under { stroke-width: 7 }
.shade { stroke-width: 9.4 }
.body { stroke-width: 7.2 }
.shine { stroke-width: 2; opacity: 0.55; translate: -1px -1px }

/* The weft is beaten in a little thinner than the warp, so that the threads show between its rows. */
.weft .shade { stroke-width: 7.6 }
.weft .body { stroke-width: 5.8 }
