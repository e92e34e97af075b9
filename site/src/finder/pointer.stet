// Moves the spot that she's pointing at, more finely than a tap on the cloth can.
import icons { Icon }
import messages
import ../rules/bearing { bearing_of }
import ../rules/symptom { Direction }
import ../words/places { press_name, way_to_thread }
import ./search

table Say                                   | text: Literal? {
  thread                                    | `Thread`
  thread_left                               | `One thread left`
  thread_right                              | `One thread right`
  row                                       | `Row`
  row_earlier                               | `One row earlier`
  row_later                                 | `One row later`
  step(step: Int, steps: Int, pedals: Text) | `This is step {step} of {steps}, on {pedals}.`
}

Say is translated

pub view Pointer(direction: Direction) {
  (pattern, spot) = (search.pattern, search.spot)

  <div class="pointer">
    <Slider
      label={say(:thread)}
      less={say(:thread_left)}
      more={say(:thread_right)}
      number={spot.thread + 1}
      last={pattern.width()}
      on.move={search.point_at(search.spot.on_line(:along, value - 1))}
    />
    <Slider
      label={say(:row)}
      less={say(:row_earlier)}
      more={say(:row_later)}
      number={spot.row + 1}
      last={pattern.length()}
      on.move={search.point_at(search.spot.on_line(:across, value - 1))}
    />
    <p class="whereabouts" role="status">
      if direction == :along {
        {way_to_thread(pattern, bearing_of(pattern.warp, spot.thread))}
      } else {
        step = pattern.step_of(spot.row)
        {say(:step(step + 1, pattern.steps.size, press_name(pattern.steps[step])))}
      }
    </p>
  </div>
}

view Slider(label: Str, less: Str, more: Str, number: Int, last: Int, on.move: Int) {
  <div class="slider">
    <span>{label} " " <b>{number}</b></span>
    <button
      class="icon small"
      aria-label={less}
      disabled={number == 1}
      on.click={on.move(number - 1)}
    >
      <Icon name={icons.minus}/>
    </button>
    <input
      type="range"
      aria-label={label}
      min="1"
      max={last}
      value={number}
      on.input={on.move(value)}
    />
    <button
      class="icon small"
      aria-label={more}
      disabled={number == last}
      on.click={on.move(number + 1)}
    >
      <Icon name={icons.plus}/>
    </button>
  </div>
}
