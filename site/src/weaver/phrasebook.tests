// What the page's sentences mean to a weaver. This is written by hand, apart from the page's own
// words, so a sentence that's reworded has to be given its meaning here again.
import ../rules/pattern { Pair, Press }
import ../rules/yarn { Yarn }

pub type Language = english | spanish

// A hole in braces is a number, unless it's a `side`, an `end`, a `color`, an `other_color`
// or some `pedals`.
pub table Phrase       | english: Str                                | spanish: Str {
  // The way to a thread, a pedal or a frame.
  first_at_edge        | `Take the first thread at the {side} edge.` | `Tome el primer hilo de la orilla {side}.`
  count_from_edge      | `Count {count} threads in from the {side} edge.` | `Cuente {count} hilos desde la orilla {side}.`
  in_stripe            | `In`                                        | `En`
  only_stripe          | `the {color} stripe`                        | `la franja de color {color}`
  nth_stripe           | `the {nth} {color} stripe from the {side}`  | `la {nth} franja de color {color} desde la {side}`
  first_in_stripe      | `, take the first thread on its {side} side.` | `, tome el primer hilo empezando por su {side}.`
  count_in_stripe      | `, count {count} threads from its {side} side.` | `, cuente {count} hilos empezando por su {side}.`
  count_the_gap        | `Count the empty place as a thread.`        | `Cuente el hueco como un hilo.`
  take_neighbor        | `You need that thread and its {side} neighbor.` | `Necesita ese hilo y su vecino de la {side}.`
  beside_stripe        | `At the {side} side of`                     | `Al lado {side} de`
  take_changed         | `, take the {color} thread and the {other_color} one that have changed places.` | `, tome el hilo {color} y el {other_color} que cambiaron de lugar.`
  find_pedal           | `Pedal {pedal} is the {nth} from the {side}.` | `El pedal {pedal} es el {nth} desde la {side}.`
  find_frame           | `Frame {frame} is the {nth} from the {end}.` | `El marco {frame} es el {nth} desde {end}.`

  // The steps of a fix.
  rethread             | `Draw the thread out, and pass it through a heddle on frame {frame}. If none is free there, tie one from string.` | `Saque el hilo y páselo por una malla del marco {frame}. Si ahí no hay una libre, haga una con pita.`
  replace_heddle       | `Cut away the broken heddle, and tie a new one round the thread on frame {frame}.` | `Corte la malla rota y amarre una nueva alrededor del hilo, en el marco {frame}.`
  knot_on              | `Knot on a length of {color} yarn, and pass it through its heddle on frame {frame}.` | `Anude un tramo de hilo {color} y páselo por su malla del marco {frame}.`
  pin_one              | `Bring it back through its own place in the reed, and pin it to the cloth.` | `Regréselo por su mismo lugar del peine y préndalo a la tela con un alfiler.`
  pin_both             | `Bring each back through its own place in the reed, and pin both to the cloth.` | `Regrese cada uno por su mismo lugar del peine y préndalos a la tela con alfileres.`
  out_of_reed          | `Draw both out of the reed, but leave them in their heddles.` | `Saque los dos del peine, pero déjelos en sus mallas.`
  straighten           | `Pass each through the reed straight in front of its heddle, and pin both to the cloth.` | `Pase cada uno por el peine justo delante de su malla y préndalos a la tela con alfileres.`
  rethread_both        | `Draw both out. Pass the left one through a heddle on frame {left}, and the right one through a heddle on frame {right}.` | `Saque los dos. Pase el de la izquierda por una malla del marco {left} y el de la derecha por una del marco {right}.`
  repeat_rightward     | `Do the same every {count} threads to the right, as far as the edge.` | `Haga lo mismo cada {count} hilos hacia la derecha, hasta la orilla.`
  repeat_with_each     | `Do the same with every thread to the right, as far as the edge.` | `Haga lo mismo con cada hilo hacia la derecha, hasta la orilla.`
  tighten              | `Tighten the cords that it hangs by, until it is level with the others.` | `Tense las cuerdas de las que cuelga hasta que quede parejo con los demás.`
  add_cord             | `Tie a cord from pedal {pedal} to frame {frame}, as long as the others.` | `Amarre una cuerda del pedal {pedal} al marco {frame}, del mismo largo que las otras.`
  remove_cord          | `Take off the cord that joins pedal {pedal} to frame {frame}.` | `Quite la cuerda que une el pedal {pedal} con el marco {frame}.`
  change_habit         | `Press it at step {step} of the {count} in every round. Nothing on the loom has to change.` | `Píselo en el paso {step} de los {count} de cada vuelta. No hay que cambiar nada en el telar.`
  press_alone          | `Press it by itself at step {step} of the {count} in every round. Nothing on the loom has to change.` | `Píselo sin ningún otro en el paso {step} de los {count} de cada vuelta. No hay que cambiar nada en el telar.`
  press_both           | `Press just those two together at step {step} of the {count} in every round. Nothing on the loom has to change.` | `Pise solo esos dos, a la vez, en el paso {step} de los {count} de cada vuelta. No hay que cambiar nada en el telar.`
  unweave              | `Take the weft out, back to and including the row that the arrows mark. That is row {row} of the large picture.` | `Desteja la trama hasta quitar la pasada que marcan las flechas. Es la pasada {row} de la imagen grande.`
  start_again          | `Start again at step {step}, with {pedals}.` | `Empiece otra vez en el paso {step}, con {pedals}.`

  // The titles of fixes.
  move_thread          | `Move thread {thread} to frame {frame}`     | `Pase el hilo {thread} al marco {frame}`
  move_threads         | `Move {count} threads to frame {frame}`     | `Pase {count} hilos al marco {frame}`
  new_heddle           | `Give thread {thread} a new heddle`         | `Póngale una malla nueva al hilo {thread}`
  join                 | `Join thread {thread}`                      | `Empalme el hilo {thread}`
  uncross              | `Uncross threads {left} and {right}`        | `Descruce los hilos {left} y {right}`
  swap_heddles         | `Swap the heddles of threads {left} and {right}` | `Intercambie las mallas de los hilos {left} y {right}`
  rehang               | `Hang frame {frame} again`                  | `Vuelva a colgar el marco {frame}`
  tie                  | `Tie pedal {pedal} to frame {frame}`        | `Amarre el pedal {pedal} al marco {frame}`
  untie                | `Untie pedal {pedal} from frame {frame}`    | `Desamarre el pedal {pedal} del marco {frame}`
  move_tie             | `Move pedal {pedal}’s tie from frame {from} to frame {to}` | `Pase el amarre del pedal {pedal} del marco {from} al marco {to}`
  press                | `Press {pedals} at step {step}`             | `Pise {pedals} en el paso {step}`
  reweave              | `Weave again from the marked row`           | `Vuelva a tejer desde la pasada marcada`

  // The place for a second look.
  look_level           | `Look at thread {thread}, level with your flaw.` | `Mire el hilo {thread}, a la altura de su falla.`
  look_row_before      | `Look at thread {thread}, one row before your flaw, toward your bench.` | `Mire el hilo {thread}, una pasada antes de su falla, hacia su banco.`
  look_before          | `Look at thread {thread}, {count} rows before your flaw, toward your bench.` | `Mire el hilo {thread}, {count} pasadas antes de su falla, hacia su banco.`
  look_row_after       | `Look at thread {thread}, one row after your flaw, toward the reed.` | `Mire el hilo {thread}, una pasada después de su falla, hacia el peine.`
  look_after           | `Look at thread {thread}, {count} rows after your flaw, toward the reed.` | `Mire el hilo {thread}, {count} pasadas después de su falla, hacia el peine.`

  // The checks on the loom.
  ask_thread           | `Where does thread {thread} go?`            | `¿Por dónde va el hilo {thread}?`
  ask_cords            | `Which frames is pedal {pedal} tied to?`    | `¿A qué marcos está amarrado el pedal {pedal}?`
  ask_hanging          | `How does frame {frame} hang?`              | `¿Cómo cuelga el marco {frame}?`
  ask_habit            | `Which pedal do you press at step {step}?`  | `¿Qué pedal pisa en el paso {step}?`
  ask_habits           | `Which pedal or pedals do you press at step {step}?` | `¿Qué pedal o pedales pisa en el paso {step}?`
  look_at_thread       | `Follow that thread from the reed back through the frames.` | `Siga ese hilo desde el peine hacia atrás, por los marcos.`
  look_at_cords        | `Follow each of its cords up to a frame.`   | `Siga cada una de sus cuerdas hasta un marco.`
  look_at_hanging      | `Look at the cords that it hangs by.`       | `Mire las cuerdas de las que cuelga.`
  look_at_habit        | `Weave one round of the pattern as you always do, and count the steps aloud.` | `Teja una vuelta del diseño como siempre y cuente los pasos en voz alta.`

  // What a check can show.
  runs_straight        | `The {color} thread runs straight to a heddle on frame {frame}` | `El hilo {color} va recto a una malla del marco {frame}`
  crosses              | `The {color} thread crosses its {side} neighbor, to a heddle on frame {frame}` | `El hilo {color} cruza a su vecino de la {side} y va a una malla del marco {frame}`
  in_broken_heddle     | `The {color} thread lies in a broken heddle on frame {frame}` | `El hilo {color} está en una malla rota del marco {frame}`
  in_no_heddle         | `The {color} thread passes between the heddles, and through none` | `El hilo {color} pasa entre las mallas, sin entrar en ninguna`
  has_snapped          | `The {color} thread has snapped`            | `El hilo {color} está reventado`
  no_cords             | `It has no cords`                           | `No tiene cuerdas`
  one_cord             | `It is tied to frame {frame}`               | `Está amarrado al marco {frame}`
  first_cord           | `It is tied to frames {frame}`              | `Está amarrado a los marcos {frame}`
  next_cord            | `, {frame}`                                 | `, {frame}`
  comma                | `,`                                         | `,`
  last_cord            | `and {frame}`                               | `y {frame}`
  is_tight             | `Its cords are tight, and it hangs level`   | `Sus cuerdas están tensas y cuelga parejo`
  is_slack             | `Its cords are slack, and it sags`          | `Sus cuerdas están flojas y está caído`
  i_press              | `I press {pedals}`                          | `Piso {pedals}`

  // The mistakes, as they're named under a swatch. `meant` is what the pattern asks for.
  wrong_frame          | `Thread {thread} is on frame {frame}, not {meant}` | `El hilo {thread} está en el marco {frame}, no en el {meant}`
  no_heddle            | `Thread {thread} missed its heddle`         | `El hilo {thread} quedó fuera de su malla`
  broken_heddle        | `The heddle of thread {thread} has broken`  | `Se rompió la malla del hilo {thread}`
  snapped              | `Thread {thread} has snapped, and left a gap` | `El hilo {thread} se reventó y dejó un hueco`
  crossed              | `Threads {left} and {right} are crossed`    | `Los hilos {left} y {right} están cruzados`
  swapped              | `Threads {left} and {right} are on each other’s frames` | `Los hilos {left} y {right} tienen los marcos cambiados`
  wrong_in_each_repeat | `Thread {thread} of each repeat is on frame {frame}, not {meant}` | `El hilo {thread} de cada repetición está en el marco {frame}, no en el {meant}`
  slack_frame          | `Frame {frame} hangs slack, and never rises` | `El marco {frame} cuelga flojo y nunca sube`
  lost_tie             | `Pedal {pedal} has lost its tie to frame {frame}` | `El pedal {pedal} perdió su amarre al marco {frame}`
  extra_tie            | `Pedal {pedal} has an extra tie, to frame {frame}` | `El pedal {pedal} tiene un amarre de más, al marco {frame}`
  moved_tie            | `Pedal {pedal} is tied to frame {frame}, not {meant}` | `El pedal {pedal} está amarrado al marco {frame}, no al {meant}`
  habit                | `Step {step} is always woven with pedal {pedal}, not {meant}` | `El paso {step} siempre se teje con el pedal {pedal}, no con el {meant}`
  wrong_pedal          | `Row {row} was woven with pedal {pedal}, not {meant}` | `La pasada {row} se tejió con el pedal {pedal}, no con el {meant}`
  step_with_pair       | `Step {step} is always woven with {pedals}, not {pedals}` | `El paso {step} siempre se teje con {pedals}, no con {pedals}`
  row_with_pair        | `Row {row} was woven with {pedals}, not {pedals}` | `La pasada {row} se tejió con {pedals}, no con {pedals}`
  skipped              | `A step was skipped at row {row}`           | `Se saltó un paso en la pasada {row}`
  doubled              | `A step was woven twice at row {row}`       | `Se tejió un paso dos veces en la pasada {row}`

  // What can stand in a hole for some `pedals`.
  one_pedal            | `pedal {pedal}`                             | `el pedal {pedal}`
  pedal_alone          | `pedal {pedal} alone`                       | `el pedal {pedal} solo`
  two_pedals           | `pedals {low} and {high}`                   | `los pedales {low} y {high}`
}

table spanish_color(yarn: Yarn) -> Str {
  :white     => "blanco"
  :yellow    => "amarillo"
  :orange    => "anaranjado"
  :red       => "rojo"
  :pink      => "rosado"
  :purple    => "morado"
  :indigo    => "añil"
  :turquoise => "turquesa"
  :green     => "verde"
  :brown     => "café"
  :black     => "negro"
}

fn Language.color(self, yarn: Yarn) -> Text {
  if self == :english { yarn.name } else { spanish_color(yarn) }
}

// Each word for a side or an end, and whether it's the left or the front.
table directions(language: Language, is_side: Bool) -> List<(Text, Bool)> {
  :english | true  => [("left", true), ("right", false)]
  :english | false => [("front", true), ("back", false)]
  :spanish | true  => [("izquierda", true), ("izquierdo", true), ("derecha", false), ("derecho", false)]
  :spanish | false => [("adelante", true), ("atrás", false)]
}

table ordinal_endings(language: Language) -> List<Text> {
  :english => ["st", "nd", "rd", "th"]
  :spanish => [".º", ".ª"]
}

// One phrase, with what stood in its holes. The front of the loom counts as its left.
pub data Said {
  phrase: Phrase,
  numbers: Map<Text, Int> = Map(),
  yarns: List<Yarn> = [],
  presses: List<Press> = [],
  is_left: Bool = false,
}

pub fn Said.number(self, hole: Str) -> Int { @numbers[hole] }

// The page counts from 1, and the loom's lists from 0.
pub fn Said.index(self, hole: Str) -> Int { @numbers[hole] - 1 }

// Reads a whole text, taking the longest phrase that fits at each point.
pub fn Language.read(self, text: Str) -> List<Said> {
  var found = List<Said>(), rest = text
  while not rest.is_empty() {
    readings = Phrase.all.filter_map(phrase => @read_start(rest, phrase))
    (said, size) = readings.max_by(reading => reading.1) else panic("she can't read: {rest}")
    found.push(said)
    rest = rest[size..].trim_start()
  }

  found
}

// Also gives the number of bytes that the phrase takes up.
fn Language.read_start(self, text: Str, phrase: Phrase) -> (Said, Int)? {
  var said = Said { phrase }, rest = text
  var wording = if self == :english { phrase.english } else { phrase.spanish }
  loop {
    (words, after) = wording.cut('{')
    rest = try rest.strip_prefix(words)
    (hole, more) = (after else return (said, text.size - rest.size)).cut('}')
    rest = rest[try said.fill(hole, rest, self)..]
    wording = more else panic("a hole isn't closed")
  }
}

const digits = ascii_set("0123456789")

// Fills a hole from the start of the text, and gives the number of bytes that it took.
fn Said.fill(edit self, hole: Str, text: Str, language: Language) -> Int? {
  if hole is "side" | "end" {
    words = directions(language, hole == "side")
    (word, is_left) = try words.first_where(entry => text.starts_with(entry.0))
    @is_left = is_left
    return word.size
  }

  if hole is "color" | "other_color" {
    yarn = try Yarn.all.first_where(yarn => text.starts_with(language.color(yarn)))
    @yarns.push(yarn)
    return language.color(yarn).size
  }

  if hole == "pedals" {
    wordings: List<Phrase> = [:two_pedals, :pedal_alone, :one_pedal]
    (said, length) = try wordings.filter_map(phrase => language.read_start(text, phrase)).first()

    // A Pair can't be made unless the lower pedal is named first.
    @presses.push(
      if said.phrase == :two_pedals {
        :two(Pair { low: said.index("low"), high: said.index("high") })
      } else {
        :one(said.index("pedal"))
      }
    )
    return length
  }

  size = text.bytes.skip(0, digits)
  @numbers[hole] = try text[..size].to_int()

  // Nobody says "1 threads".
  plurals: List<Text> = [" threads", " hilos", " rows", " pasadas"]
  if @numbers[hole] == 1 and plurals.any(plural => text[size..].starts_with(plural)) { return none }
  if hole != "nth" { return size }
  size
    + (try ordinal_endings(language).first_where(ending => text[size..].starts_with(ending))).size
}
