import ../rules/loom { Loom }
import ../rules/yarn { Yarn }
import ./floats { floats_of }
import ./patch { Patch }

// A patch of the cloth that a loom weaves. It goes in an <svg> of the patch's width and height.
pub view Weave(loom: Loom, weft: Yarn, patch: Patch) {
  live floats = floats_of(loom, patch)

  <g class="weave">
    <rect width={patch.width()} height={patch.height()} fill={weft.shade}/>
    <path class="gaps" d={@floats.gaps}/>
    for strokes in @floats.warp {
      <path class="under" d={strokes.lengths} stroke={strokes.yarn.shade}/>
    }
    <g class="weft"><Strand path={@floats.weft} yarn={weft}/></g>
    for strokes in @floats.warp {
      <g class="warp"><Strand path={strokes.floats} yarn={strokes.yarn}/></g>
    }
  </g>
}

// Three strokes along the same path, each narrower and lighter, make a yarn look round.
view Strand(path: Str, yarn: Yarn) {
  <path class="shade" d={path} stroke={yarn.shade}/>
  <path class="body" d={path} stroke={yarn.color} data-yarn={yarn.name}/>
  <path class="shine" d={path} stroke={yarn.shine}/>
}
