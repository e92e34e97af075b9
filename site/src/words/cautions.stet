// Words for what the page takes for granted about her loom.
import messages

table Say      | text: Literal? {
  raising_only | `This is only for a loom whose pedals raise the frames that they are tied to. If your pedals pull frames down, what this page says about ties is backward.`
}

Say is translated

pub fn raising_only() -> Text { say(:raising_only) }
