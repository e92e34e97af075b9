// The colors that a thread can be dyed.
import json { Json }

// A yarn is drawn in its `color`, with `shade` along its edges and `shine` along its top.
pub table Yarn | color: Literal | shade: Literal | shine: Literal {
  white        | "#f6efdf"      | "#b9ab8d"      | "#fffdf6"
  yellow       | "#f2b524"      | "#a8730a"      | "#ffdc7a"
  orange       | "#e8722a"      | "#9a4210"      | "#ffa567"
  red          | "#c4262e"      | "#74121a"      | "#ea5f5c"
  pink         | "#e0448c"      | "#8f1f56"      | "#f985b8"
  purple       | "#71399b"      | "#3f1c5c"      | "#a270c9"
  indigo       | "#25357c"      | "#111a44"      | "#5163b0"
  turquoise    | "#1aa3b0"      | "#0b626c"      | "#66d3db"
  green        | "#2b8a4a"      | "#14502a"      | "#62bd7b"
  brown        | "#7d4e2b"      | "#462912"      | "#ad7b52"
  black        | "#26222b"      | "#0c0a0f"      | "#57515f"
}

pub Yarn is Json
