// The larger fields of the pattern's form.
import icons { Icon }
import messages
import extra/sortable { Sortable }
import ../rules/pattern { Kind }
import ../rules/yarn { Yarn }
import ../words/places { color_name, kind_name }
import ./draft { Draft, DraftStripe }

table Say                                 | text: Literal? {
  stripes                                 | `Stripes, from the left`
  color_of(number: Int)                   | `Color of stripe {number}`
  threads_in(number: Int)                 | `Threads in stripe {number}`
  remove(number: Int)                     | `Remove stripe {number}`
  threads                                 | `threads`
  add                                     | `Add a stripe`
  mirror                                  | `Mirror them`
  kind                                    | `Do your pedals raise frames, or pull them down?`
  ties(kind: Kind)                        | `Which frames does each pedal {kind, select, pulling {pull down} other {raise}}?`
  pedal                                   | `Pedal`
  frame(number: Int)                      | `Frame {number}`
  tie(pedal: Int, kind: Kind, frame: Int) | `Pedal {pedal} {kind, select, pulling {pulls down} other {raises}} frame {frame}`
}

Say is translated

// Mirroring doubles the list, so it's only offered while the list is short.
const most_to_mirror = 100

pub view Stripes(edit draft: Draft) {
  <fieldset class="stripes">
    <legend>{say(:stripes)}</legend>
    <Sortable
      items={@draft.stripes}
      id={stripe => stripe.id}
      name={stripe => color_name(stripe.yarn)}
      label={say(:stripes)}
      by_handle_only
      on.move={value.apply(edit @draft.stripes, stripe => stripe.id)}
    >
      view row(stripe) {
        at = @draft.stripes.find_where(other => other.id == stripe.id) else return
        <StripeRow
          stripe={edit @draft.stripes[at]}
          number={at + 1}
          on.remove={@draft.stripes.retain(other => other.id != stripe.id)}
        />
      }
    </Sortable>
    <div class="row">
      <button type="button" class="small" on.click={@draft.add_stripe(:red, 8)}>
        <Icon name={icons.plus}/>{say(:add)}
      </button>
      <button
        type="button"
        class="small"
        disabled={not (2 <= @draft.stripes.size <= most_to_mirror)}
        on.click={@draft.mirror()}
      >
        <Icon name={icons.flip_horizontal_2}/>{say(:mirror)}
      </button>
    </div>
  </fieldset>
}

view StripeRow(edit stripe: DraftStripe, number: Int, on.remove) {
  <div class="stripe-row">
    <YarnPicker yarn={edit @stripe.yarn} label={say(:color_of(number))}/>
    <input inputmode="numeric" aria-label={say(:threads_in(number))} value={edit @stripe.threads}/>
    <span class="muted">{say(:threads)}</span>
    <button
      type="button"
      class="icon ghost small"
      aria-label={say(:remove(number))}
      on.click={on.remove()}
    >
      <Icon name={icons.x}/>
    </button>
  </div>
}

pub view YarnPicker(edit yarn: Yarn, label: Str) {
  <span class="yarn-picker">
    <i style.background-color={@yarn.color}></i>
    <select aria-label={label} value={edit @yarn}>
      for choice in Yarn.all {
        <option value={choice.name}>{color_name(choice)}</option>
      }
    </select>
  </span>
}

pub view KindPicker(edit kind: Kind) {
  <label>
    {say(:kind)}
    <select value={edit @kind}>
      for choice in Kind.all {
        <option value={choice.name}>{kind_name(choice)}</option>
      }
    </select>
  </label>
}

// The back frame is at the top, as in the pictures of the loom.
pub view TieUp(edit draft: Draft) {
  <fieldset class="tie-up">
    <legend>{say(:ties(@draft.kind))}</legend>
    for frame in reverse 0..@draft.frames {
      <div>
        <span>{say(:frame(frame + 1))}</span>
        for pedal in 0..@draft.pedals {
          <input
            type="checkbox"
            aria-label={say(:tie(pedal + 1, @draft.kind, frame + 1))}
            checked={edit @draft.ties[pedal][frame]}
          />
        }
      </div>
    }
    <div aria-hidden="true">
      <span>{say(:pedal)}</span>
      for pedal in 0..@draft.pedals { <b>"{pedal + 1}"</b> }
    </div>
  </fieldset>
}
