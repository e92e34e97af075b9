{
  "deps/extra/sortable/sortable.Say.sortable_canceled: Canceled. {row} is back at {at} of {count} in {list}.": "Cancelado. {row} volvió a {at} de {count} en {list}.",
  "deps/extra/sortable/sortable.Say.sortable_dropped: Dropped {row}, {at} of {count} in {list}.": "Soltó {row}, {at} de {count} en {list}.",
  "deps/extra/sortable/sortable.Say.sortable_gone: {row} is no longer in {list}.": "{row} ya no está en {list}.",
  "deps/extra/sortable/sortable.Say.sortable_handle: Move {row}": "Mover {row}",
  "deps/extra/sortable/sortable.Say.sortable_lifted: Picked up {row}, {at} of {count} in {list}. The arrow keys move it, Space drops it, and Escape cancels.": "Levantó {row}, {at} de {count} en {list}. Las flechas lo mueven, Espacio lo suelta y Escape cancela.",
  "deps/extra/sortable/sortable.Say.sortable_moved: {row} is {at} of {count} in {list}.": "{row} es {at} de {count} en {list}.",
  "document: A foot loom troubleshooter that works back from a flaw in the cloth to the thread, pedal or tie that caused it.": "Una ayuda para el telar de pedal, que va de una falla en la tela al hilo, pedal o amarre que la causó.",
  "document: Finding the Crossed Thread": "En busca del hilo cruzado",
  "site/src/app.Say.finder: Find a flaw": "Buscar una falla",
  "site/src/app.Say.patterns: Patterns": "Diseños",
  "site/src/app.Say.screens: Screens": "Pantallas",
  "site/src/app.Say.tagline: From a line in your cloth to the thread, pedal or tie that made it.": "De una raya en la tela al hilo, pedal o amarre que la causó.",
  "site/src/app.Say.title: Finding the Crossed Thread": "En busca del hilo cruzado",
  "site/src/finder/asking.Say.across: Across the cloth": "A lo ancho",
  "site/src/finder/asking.Say.across_hint: It runs from edge to edge, and follows a row.": "Corre de orilla a orilla y sigue una pasada.",
  "site/src/finder/asking.Say.along: Along the cloth": "A lo largo",
  "site/src/finder/asking.Say.along_hint: It runs toward you, and follows a lengthwise thread.": "Corre hacia usted y sigue un hilo de la urdimbre.",
  "site/src/finder/asking.Say.cannot_tell: I can’t tell": "No lo sé",
  "site/src/finder/asking.Say.each_repeat_hint: It comes back once in each repeat.": "Vuelve una vez en cada repetición.",
  "site/src/finder/asking.Say.every_rows: {count, plural, one {In every row} other {Every # rows}}": "{count, plural, one {En cada pasada} other {Cada # pasadas}}",
  "site/src/finder/asking.Say.every_threads: {count, plural, one {In every thread} other {Every # threads}}": "{count, plural, one {En cada hilo} other {Cada # hilos}}",
  "site/src/finder/asking.Say.from_the_bench: Look at the cloth from your bench, on the side that faces up.": "Mire la tela desde su banco, por el lado que queda arriba.",
  "site/src/finder/asking.Say.how_often: How does it repeat?": "¿Cómo se repite?",
  "site/src/finder/asking.Say.look_across: Look from one edge to the other for more lines like it.": "Busque más rayas iguales de una orilla a la otra.",
  "site/src/finder/asking.Say.look_back: Look back over what you have woven for more lines like it.": "Busque más rayas iguales en lo que ya tejió.",
  "site/src/finder/asking.Say.more_often: More often": "Más seguido",
  "site/src/finder/asking.Say.more_often_hint: It comes back several times in each repeat.": "Vuelve varias veces en cada repetición.",
  "site/src/finder/asking.Say.once: Just once": "Una sola vez",
  "site/src/finder/asking.Say.once_hint: The rest of the cloth is sound.": "El resto de la tela está bien.",
  "site/src/finder/asking.Say.which_way: Which way does the flaw run?": "¿Hacia dónde corre la falla?",
  "site/src/finder/cause_list.Say.more: and {count} more": "y {count} más",
  "site/src/finder/checking.Say.something_else: I see something else": "Veo otra cosa",
  "site/src/finder/checking.Say.why: {count} mistakes weave exactly this cloth, so only the loom can tell them apart.": "{count} errores tejen exactamente esta tela, así que solo el telar puede distinguirlos.",
  "site/src/finder/checking.Say.why_lasting: {count} mistakes could weave your flaw. It may have begun partway, so good cloth before it can’t tell them apart.": "{count} errores podrían tejer su falla. Pudo empezar a medio tejido, así que la tela buena de antes no sirve para distinguirlos.",
  "site/src/finder/checking.Say.why_one_row: A tie that has just come off, or a frame that has just gone slack, can weave a row like that too. Check before you weave it again.": "Un amarre que se acaba de soltar, o un marco que se acaba de aflojar, también puede tejer una pasada así. Revise antes de volver a tejerla.",
  "site/src/finder/cloth.Say.flawed: {name}, with the flaw that you chose": "{name}, con la falla que eligió",
  "site/src/finder/cloth.Say.hiding: {name}, with a mistake hidden in it": "{name}, con un error escondido",
  "site/src/finder/cloth.Say.intended: {name}, as it should weave": "{name}, como debe quedar",
  "site/src/finder/cloth.Say.part: showing threads {first} to {last}": "se ven los hilos {first} a {last}",
  "site/src/finder/comparing.Say.alike: {count} causes, one cloth": "{count} causas, una tela",
  "site/src/finder/comparing.Say.close: Close up": "De cerca",
  "site/src/finder/comparing.Say.hidden: The switch “My cloth was fine until now” hides some swatches that fit your answers. If no swatch here matches, turn it off.": "El interruptor “Mi tela estaba bien hasta ahora” oculta algunas muestras que van con sus respuestas. Si aquí no hay ninguna igual a su tela, apáguelo.",
  "site/src/finder/comparing.Say.intended: As it should be": "Como debe quedar",
  "site/src/finder/comparing.Say.light: Light up each flaw": "Resaltar cada falla",
  "site/src/finder/comparing.Say.more: Show more swatches": "Ver más muestras",
  "site/src/finder/comparing.Say.no_more: That is every flaw that fits your answers. If none matches, change an answer. There may also be more than one mistake.": "Esas son todas las fallas que van con sus respuestas. Si ninguna es igual, cambie una respuesta. También puede haber más de un error.",
  "site/src/finder/comparing.Say.point_first: Tap the cloth above where the flaw is. The nearest mistakes come first.": "Toque la tela de arriba donde está la falla. Los errores más cercanos salen primero.",
  "site/src/finder/comparing.Say.practice: The practice cloth": "La tela de práctica",
  "site/src/finder/comparing.Say.rejected: Not found on the loom": "No estaba en el telar",
  "site/src/finder/comparing.Say.was_fine: My cloth was fine until now": "Mi tela estaba bien hasta ahora",
  "site/src/finder/comparing.Say.which_swatch: Which swatch matches your cloth?": "¿Qué muestra es igual a su tela?",
  "site/src/finder/comparing.Say.wide: Wide": "De lejos",
  "site/src/finder/comparing.Say.zoom: Size of the swatches": "Tamaño de las muestras",
  "site/src/finder/finder.Say.outdated: This pattern has since been changed or deleted. This search keeps the old one, and the next will use what is saved now.": "Este diseño se cambió o se borró después de empezar. Esta búsqueda sigue con el anterior, y la próxima usará lo que está guardado ahora.",
  "site/src/finder/looking.Say.flawed: A flaw here too": "Aquí también hay falla",
  "site/src/finder/looking.Say.her_flaw: Your flaw": "Su falla",
  "site/src/finder/looking.Say.none_matches: No picture matches": "Ninguna imagen es igual",
  "site/src/finder/looking.Say.practice: The practice cloth at this place": "La tela de práctica en este lugar",
  "site/src/finder/looking.Say.sound: No other flaw here": "Aquí no hay otra falla",
  "site/src/finder/looking.Say.which: Which picture matches your cloth at this place?": "¿Qué imagen es igual a su tela en este lugar?",
  "site/src/finder/looking.Say.why: Other mistakes look the same in that swatch, so take a second look.": "Otros errores se ven igual en esa muestra, así que mire otra parte de la tela.",
  "site/src/finder/mending.Say.after: After the fix": "Después del arreglo",
  "site/src/finder/mending.Say.also_undone: The same fix also undoes these, which look just like it: {causes}": "El mismo arreglo sirve para estos errores, que se ven igual: {causes}",
  "site/src/finder/mending.Say.done: Look for another flaw": "Buscar otra falla",
  "site/src/finder/mending.Say.each_thread: The way to each thread": "Cómo llegar a cada hilo",
  "site/src/finder/mending.Say.found: Here is the fix.": "Este es el arreglo.",
  "site/src/finder/mending.Say.not_found: That isn’t what I find": "No es lo que encuentro",
  "site/src/finder/mending.Say.now: What you should find": "Lo que debe encontrar",
  "site/src/finder/mending.Say.other_steps: {count, plural, one {A misstep at step {steps} looks} other {Missteps at steps {steps} look}} just the same on these threads. First make sure of your row against the large picture.": "{count, plural, one {Una mala pisada en el paso {steps} se ve} other {Una mala pisada en los pasos {steps} se ve}} igual en estos hilos. Primero compare con la imagen grande, para asegurarse de cuál es su pasada.",
  "site/src/finder/mending.Say.restored: With this fix, the loom weaves all {count, number} crossings as intended.": "Con este arreglo, el telar teje los {count, number} cruces como manda el diseño.",
  "site/src/finder/mending.Say.same_fix: {count} mistakes weave this cloth and leave no trace on the loom. One fix undoes any of them.": "{count} errores tejen esta tela y no dejan rastro en el telar. Un mismo arreglo sirve para cualquiera.",
  "site/src/finder/mending.Say.thread: Thread {thread}.": "Hilo {thread}.",
  "site/src/finder/pointer.Say.row: Row": "Pasada",
  "site/src/finder/pointer.Say.row_earlier: One row earlier": "Una pasada antes",
  "site/src/finder/pointer.Say.row_later: One row later": "Una pasada después",
  "site/src/finder/pointer.Say.step: This is step {step} of {steps}, on {pedals}.": "Es el paso {step} de {steps}, con {pedals}.",
  "site/src/finder/pointer.Say.thread: Thread": "Hilo",
  "site/src/finder/pointer.Say.thread_left: One thread left": "Un hilo a la izquierda",
  "site/src/finder/pointer.Say.thread_right: One thread right": "Un hilo a la derecha",
  "site/src/finder/practicing.Say.again: Hide another mistake": "Esconder otro error",
  "site/src/finder/practicing.Say.begin: Practice on a hidden mistake": "Practicar con un error escondido",
  "site/src/finder/practicing.Say.failed: The loom is still wrong after that, so the fix was taken back. Try another swatch, or another answer.": "El telar sigue mal, así que se deshizo el arreglo. Pruebe otra muestra u otra respuesta.",
  "site/src/finder/practicing.Say.hint: Show me where": "Mostrar dónde",
  "site/src/finder/practicing.Say.it_was: You found the hidden mistake. {cause}.": "Encontró el error escondido. {cause}.",
  "site/src/finder/practicing.Say.on_the_loom: On the practice loom": "En el telar de práctica",
  "site/src/finder/practicing.Say.solved: The cloth is whole again": "La tela quedó bien otra vez",
  "site/src/finder/practicing.Say.stop: Stop practicing": "Dejar de practicar",
  "site/src/finder/practicing.Say.try_fix: Make this fix": "Hacer este arreglo",
  "site/src/finder/trail.Say.back: Back": "Atrás",
  "site/src/finder/trail.Say.direction: Direction": "Dirección",
  "site/src/finder/trail.Say.loom: At the loom": "En el telar",
  "site/src/finder/trail.Say.rhythm: Repeat": "Repetición",
  "site/src/finder/trail.Say.steps: Steps": "Pasos",
  "site/src/finder/trail.Say.swatch: Swatch": "Muestra",
  "site/src/glossary.Say.frame: Frame": "Marco",
  "site/src/glossary.Say.frame_means: It lifts a set of threads, so that the weft passes under them.": "Levanta un grupo de hilos para que la trama pase por debajo.",
  "site/src/glossary.Say.frame_pulled: It carries a set of threads. The weft passes over them when a pedal pulls it down. Otherwise it rises, and the weft passes under them.": "Lleva un grupo de hilos. Cuando un pedal lo baja, la trama pasa por encima de ellos. Si no, sube y la trama pasa por debajo.",
  "site/src/glossary.Say.heddle: Heddle": "Malla",
  "site/src/glossary.Say.heddle_means: An eye on a frame, which holds one thread.": "Un ojal del marco, que sostiene un solo hilo.",
  "site/src/glossary.Say.reed: Reed": "Peine",
  "site/src/glossary.Say.reed_means: The comb in front of the frames, which keeps the threads in order.": "Va delante de los marcos y mantiene los hilos en orden.",
  "site/src/glossary.Say.tie: Tie": "Amarre",
  "site/src/glossary.Say.tie_means: A cord that makes a pedal raise a frame.": "Una cuerda con la que un pedal levanta un marco.",
  "site/src/glossary.Say.tie_pulls: A cord that makes a pedal pull a frame down.": "Una cuerda con la que un pedal baja un marco.",
  "site/src/glossary.Say.title: New to the loom?": "¿Primera vez en el telar?",
  "site/src/glossary.Say.warp: Warp": "Urdimbre",
  "site/src/glossary.Say.warp_means: The lengthwise threads, which carry the stripes.": "Los hilos que van a lo largo y llevan las franjas.",
  "site/src/glossary.Say.weft: Weft": "Trama",
  "site/src/glossary.Say.weft_means: The yarn that goes across, one row at a time.": "El hilo que va a lo ancho, una pasada a la vez.",
  "site/src/patterns/editor.Say.cancel: Cancel": "Cancelar",
  "site/src/patterns/editor.Say.changed: This pattern has been changed in another tab. Give yours a new name, to keep both.": "Este diseño se cambió en otra pestaña. Póngale un nombre nuevo al suyo, para guardar los dos.",
  "site/src/patterns/editor.Say.frames: Frames": "Marcos",
  "site/src/patterns/editor.Say.hint: Count threads and pedals from your left, and frames from the front.": "Cuente los hilos y los pedales desde su izquierda, y los marcos desde adelante.",
  "site/src/patterns/editor.Say.name: Name": "Nombre",
  "site/src/patterns/editor.Say.name_taken: Another pattern has this name.": "Otro diseño ya tiene este nombre.",
  "site/src/patterns/editor.Say.pedals: Pedals": "Pedales",
  "site/src/patterns/editor.Say.save: Save and use": "Guardar y usar",
  "site/src/patterns/editor.Say.steps: The order of the pedals": "El orden de los pedales",
  "site/src/patterns/editor.Say.steps_hint: One round, with a pedal for each row. For two pedals at once, type 1+2.": "Una vuelta, con un pedal por cada pasada. Para dos pedales a la vez, escriba 1+2.",
  "site/src/patterns/editor.Say.threading: The frame of each thread": "El marco de cada hilo",
  "site/src/patterns/editor.Say.threading_hint: One repeat, from the left edge. If the borders differ, type the whole warp.": "Una repetición, desde la orilla izquierda. Si las orillas son distintas, escriba toda la urdimbre.",
  "site/src/patterns/editor.Say.title: Your pattern": "Su diseño",
  "site/src/patterns/editor.Say.unused: {count, plural, one {# place of the threading goes} other {# places of the threading go}} unused, since it is longer than the warp.": "{count, plural, one {Queda sin usar # lugar} other {Quedan sin usar # lugares}} de esta lista de marcos, porque es más larga que la urdimbre.",
  "site/src/patterns/fields.Say.add: Add a stripe": "Agregar una franja",
  "site/src/patterns/fields.Say.color_of: Color of stripe {number}": "Color de la franja {number}",
  "site/src/patterns/fields.Say.frame: Frame {number}": "Marco {number}",
  "site/src/patterns/fields.Say.kind: Do your pedals raise frames, or pull them down?": "¿Sus pedales levantan los marcos o los bajan?",
  "site/src/patterns/fields.Say.mirror: Mirror them": "Repetir en espejo",
  "site/src/patterns/fields.Say.pedal: Pedal": "Pedal",
  "site/src/patterns/fields.Say.remove: Remove stripe {number}": "Quitar la franja {number}",
  "site/src/patterns/fields.Say.stripes: Stripes, from the left": "Franjas, desde la izquierda",
  "site/src/patterns/fields.Say.threads: threads": "hilos",
  "site/src/patterns/fields.Say.threads_in: Threads in stripe {number}": "Hilos de la franja {number}",
  "site/src/patterns/fields.Say.tie: Pedal {pedal} {kind, select, pulling {pulls down} other {raises}} frame {frame}": "El pedal {pedal} {kind, select, pulling {baja} other {levanta}} el marco {frame}",
  "site/src/patterns/fields.Say.ties: Which frames does each pedal {kind, select, pulling {pull down} other {raise}}?": "¿Qué marcos {kind, select, pulling {baja} other {levanta}} cada pedal?",
  "site/src/patterns/gallery.Say.all_unread: Your saved patterns couldn’t be read. Their text is still kept in this browser.": "No se pudieron leer sus diseños guardados. Su texto sigue en este navegador.",
  "site/src/patterns/gallery.Say.change: Change": "Cambiar",
  "site/src/patterns/gallery.Say.change_named: Change {name}": "Cambiar {name}",
  "site/src/patterns/gallery.Say.delete_named: Delete {name}": "Borrar {name}",
  "site/src/patterns/gallery.Say.hint: Choose one, or enter your own. Yours are kept in this browser.": "Elija uno o escriba el suyo. Los suyos se guardan en este navegador.",
  "site/src/patterns/gallery.Say.in_use: On the loom": "En el telar",
  "site/src/patterns/gallery.Say.new: Enter your own": "Escribir el suyo",
  "site/src/patterns/gallery.Say.some_unread: {count, plural, one {# saved pattern couldn’t be read. Its text is} other {# saved patterns couldn’t be read. Their text is}} still kept in this browser.": "{count, plural, one {No se pudo leer # diseño guardado.} other {No se pudieron leer # diseños guardados.}} Su texto sigue en este navegador.",
  "site/src/patterns/gallery.Say.title: Which pattern is on your loom?": "¿Qué diseño tiene en el telar?",
  "site/src/patterns/gallery.Say.use: Use this": "Usar este",
  "site/src/patterns/gallery.Say.use_named: Use {name}": "Usar {name}",
  "site/src/patterns/patterns.Say.copy_of: My {name}": "Mi {name}",
  "site/src/patterns/patterns.Say.delete: Delete": "Borrar",
  "site/src/patterns/patterns.Say.delete_detail: This can’t be undone.": "Esto no se puede deshacer.",
  "site/src/patterns/patterns.Say.delete_question: Delete {name}?": "¿Borrar {name}?",
  "site/src/patterns/patterns.Say.my_pattern: My pattern": "Mi diseño",
  "site/src/words/causes.Say.alone: pedal {pedal} alone": "el pedal {pedal} solo",
  "site/src/words/causes.Say.broken_heddle: The heddle of thread {thread} has broken": "Se rompió la malla del hilo {thread}",
  "site/src/words/causes.Say.crossed: Threads {left} and {right} are crossed": "Los hilos {left} y {right} están cruzados",
  "site/src/words/causes.Say.doubled: A step was woven twice at row {row}": "Se tejió un paso dos veces en la pasada {row}",
  "site/src/words/causes.Say.each_repeat: Thread {place} of each repeat is on frame {frame}, not {right}": "El hilo {place} de cada repetición está en el marco {frame}, no en el {right}",
  "site/src/words/causes.Say.extra_tie: Pedal {pedal} has an extra tie, to frame {frame}": "El pedal {pedal} tiene un amarre de más, al marco {frame}",
  "site/src/words/causes.Say.habit: Step {step} is always woven with pedal {pedal}, not {right}": "El paso {step} siempre se teje con el pedal {pedal}, no con el {right}",
  "site/src/words/causes.Say.lost_tie: Pedal {pedal} has lost its tie to frame {frame}": "El pedal {pedal} perdió su amarre al marco {frame}",
  "site/src/words/causes.Say.moved_tie: Pedal {pedal} is tied to frame {frame}, not {right}": "El pedal {pedal} está amarrado al marco {frame}, no al {right}",
  "site/src/words/causes.Say.no_heddle: Thread {thread} missed its heddle": "El hilo {thread} quedó fuera de su malla",
  "site/src/words/causes.Say.pressed: Row {row} was woven with pedal {pedal}, not {right}": "La pasada {row} se tejió con el pedal {pedal}, no con el {right}",
  "site/src/words/causes.Say.row_with_pair: Row {row} was woven with {pressed}, not {right}": "La pasada {row} se tejió con {pressed}, no con {right}",
  "site/src/words/causes.Say.skipped: A step was skipped at row {row}": "Se saltó un paso en la pasada {row}",
  "site/src/words/causes.Say.slack_frame: Frame {frame} hangs slack, and never rises": "El marco {frame} cuelga flojo y nunca sube",
  "site/src/words/causes.Say.snapped: Thread {thread} has snapped, and left a gap": "El hilo {thread} se reventó y dejó un hueco",
  "site/src/words/causes.Say.step_with_pair: Step {step} is always woven with {pressed}, not {right}": "El paso {step} siempre se teje con {pressed}, no con {right}",
  "site/src/words/causes.Say.swapped: Threads {left} and {right} are on each other’s frames": "Los hilos {left} y {right} tienen los marcos cambiados",
  "site/src/words/causes.Say.wrong_frame: Thread {thread} is on frame {frame}, not {right}": "El hilo {thread} está en el marco {frame}, no en el {right}",
  "site/src/words/checks.Say.ask_cords: Which frames is pedal {pedal} tied to?": "¿A qué marcos está amarrado el pedal {pedal}?",
  "site/src/words/checks.Say.ask_follow: Where does thread {thread} go?": "¿Por dónde va el hilo {thread}?",
  "site/src/words/checks.Say.ask_hanging: How does frame {frame} hang?": "¿Cómo cuelga el marco {frame}?",
  "site/src/words/checks.Say.ask_tread: Which pedal do you press at step {step}?": "¿Qué pedal pisa en el paso {step}?",
  "site/src/words/checks.Say.ask_treads: Which pedal or pedals do you press at step {step}?": "¿Qué pedal o pedales pisa en el paso {step}?",
  "site/src/words/checks.Say.broken_heddle: The {color} thread lies in a broken heddle on frame {frame}": "El hilo {color} está en una malla rota del marco {frame}",
  "site/src/words/checks.Say.crossing: The {color} thread crosses its {is_left, select, true {left} other {right}} neighbor, to a heddle on frame {frame}": "El hilo {color} cruza a su vecino de la {is_left, select, true {izquierda} other {derecha}} y va a una malla del marco {frame}",
  "site/src/words/checks.Say.do_cords: Follow each of its cords up to a frame.": "Siga cada una de sus cuerdas hasta un marco.",
  "site/src/words/checks.Say.do_follow: Follow that thread from the reed back through the frames.": "Siga ese hilo desde el peine hacia atrás, por los marcos.",
  "site/src/words/checks.Say.do_hanging: Look at the cords that it hangs by.": "Mire las cuerdas de las que cuelga.",
  "site/src/words/checks.Say.do_tread: Weave one round of the pattern as you always do, and count the steps aloud.": "Teja una vuelta del diseño como siempre y cuente los pasos en voz alta.",
  "site/src/words/checks.Say.no_heddle: The {color} thread passes between the heddles, and through none": "El hilo {color} pasa entre las mallas, sin entrar en ninguna",
  "site/src/words/checks.Say.presses: I press {pedals}": "Piso {pedals}",
  "site/src/words/checks.Say.slack: Its cords are slack, and it sags": "Sus cuerdas están flojas y está caído",
  "site/src/words/checks.Say.snapped: The {color} thread has snapped": "El hilo {color} está reventado",
  "site/src/words/checks.Say.through: The {color} thread runs straight to a heddle on frame {frame}": "El hilo {color} va recto a una malla del marco {frame}",
  "site/src/words/checks.Say.tied_to: {count, plural, =0 {It has no cords} one {It is tied to frame {frames}} other {It is tied to frames {frames}}}": "{count, plural, =0 {No tiene cuerdas} one {Está amarrado al marco {frames}} other {Está amarrado a los marcos {frames}}}",
  "site/src/words/checks.Say.tight: Its cords are tight, and it hangs level": "Sus cuerdas están tensas y cuelga parejo",
  "site/src/words/fixes.Say.at_border: At the right side of {stripe}, take the {color} thread and the {other} one that have changed places.": "Al lado derecho de {stripe}, tome el hilo {color} y el {other} que cambiaron de lugar.",
  "site/src/words/fixes.Say.correct_step: Press {pedals} at step {step}": "Pise {pedals} en el paso {step}",
  "site/src/words/fixes.Say.count_the_gap: Count the empty place as a thread.": "Cuente el hueco como un hilo.",
  "site/src/words/fixes.Say.do_correct_step: Press it at step {step} of the {steps} in every round. Nothing on the loom has to change.": "Píselo en el paso {step} de los {steps} de cada vuelta. No hay que cambiar nada en el telar.",
  "site/src/words/fixes.Say.do_each: Do the same {repeat, plural, one {with every thread} other {every # threads}} to the right, as far as the edge.": "Haga lo mismo {repeat, plural, one {con cada hilo} other {cada # hilos}} hacia la derecha, hasta la orilla.",
  "site/src/words/fixes.Say.do_join: Knot on a length of {color} yarn, and pass it through its heddle on frame {frame}.": "Anude un tramo de hilo {color} y páselo por su malla del marco {frame}.",
  "site/src/words/fixes.Say.do_new_heddle: Cut away the broken heddle, and tie a new one round the thread on frame {frame}.": "Corte la malla rota y amarre una nueva alrededor del hilo, en el marco {frame}.",
  "site/src/words/fixes.Say.do_press_alone: Press it by itself at step {step} of the {steps} in every round. Nothing on the loom has to change.": "Píselo sin ningún otro en el paso {step} de los {steps} de cada vuelta. No hay que cambiar nada en el telar.",
  "site/src/words/fixes.Say.do_press_both: Press just those two together at step {step} of the {steps} in every round. Nothing on the loom has to change.": "Pise solo esos dos, a la vez, en el paso {step} de los {steps} de cada vuelta. No hay que cambiar nada en el telar.",
  "site/src/words/fixes.Say.do_reed: Bring it back through its own place in the reed, and pin it to the cloth.": "Regréselo por su mismo lugar del peine y préndalo a la tela con un alfiler.",
  "site/src/words/fixes.Say.do_reed_both: Bring each back through its own place in the reed, and pin both to the cloth.": "Regrese cada uno por su mismo lugar del peine y préndalos a la tela con alfileres.",
  "site/src/words/fixes.Say.do_rehang: Tighten the cords that it hangs by, until it is level with the others.": "Tense las cuerdas de las que cuelga hasta que quede parejo con los demás.",
  "site/src/words/fixes.Say.do_rethread: Draw the thread out, and pass it through a heddle on frame {frame}. If none is free there, tie one from string.": "Saque el hilo y páselo por una malla del marco {frame}. Si ahí no hay una libre, haga una con pita.",
  "site/src/words/fixes.Say.do_reweave: Start again at step {step}, with {pedals}.": "Empiece otra vez en el paso {step}, con {pedals}.",
  "site/src/words/fixes.Say.do_straighten: Pass each through the reed straight in front of its heddle, and pin both to the cloth.": "Pase cada uno por el peine justo delante de su malla y préndalos a la tela con alfileres.",
  "site/src/words/fixes.Say.do_swap: Draw both out. Pass the left one through a heddle on frame {left}, and the right one through a heddle on frame {right}.": "Saque los dos. Pase el de la izquierda por una malla del marco {left} y el de la derecha por una del marco {right}.",
  "site/src/words/fixes.Say.do_tie: Tie a cord from pedal {pedal} to frame {frame}, as long as the others.": "Amarre una cuerda del pedal {pedal} al marco {frame}, del mismo largo que las otras.",
  "site/src/words/fixes.Say.do_uncross: Draw both out of the reed, but leave them in their heddles.": "Saque los dos del peine, pero déjelos en sus mallas.",
  "site/src/words/fixes.Say.do_untie: Take off the cord that joins pedal {pedal} to frame {frame}.": "Quite la cuerda que une el pedal {pedal} con el marco {frame}.",
  "site/src/words/fixes.Say.do_unweave: Take the weft out, back to and including the row that the arrows mark. That is row {row} of the large picture.": "Desteja la trama hasta quitar la pasada que marcan las flechas. Es la pasada {row} de la imagen grande.",
  "site/src/words/fixes.Say.join: Join thread {thread}": "Empalme el hilo {thread}",
  "site/src/words/fixes.Say.move_tie: Move pedal {pedal}’s tie from frame {from} to frame {to}": "Pase el amarre del pedal {pedal} del marco {from} al marco {to}",
  "site/src/words/fixes.Say.new_heddle: Give thread {thread} a new heddle": "Póngale una malla nueva al hilo {thread}",
  "site/src/words/fixes.Say.rehang: Hang frame {frame} again": "Vuelva a colgar el marco {frame}",
  "site/src/words/fixes.Say.rethread: Move thread {thread} to frame {frame}": "Pase el hilo {thread} al marco {frame}",
  "site/src/words/fixes.Say.rethread_each: Move {count} threads to frame {frame}": "Pase {count} hilos al marco {frame}",
  "site/src/words/fixes.Say.reweave: Weave again from the marked row": "Vuelva a tejer desde la pasada marcada",
  "site/src/words/fixes.Say.swap_heddles: Swap the heddles of threads {left} and {right}": "Intercambie las mallas de los hilos {left} y {right}",
  "site/src/words/fixes.Say.tie: Tie pedal {pedal} to frame {frame}": "Amarre el pedal {pedal} al marco {frame}",
  "site/src/words/fixes.Say.uncross: Uncross threads {left} and {right}": "Descruce los hilos {left} y {right}",
  "site/src/words/fixes.Say.untie: Untie pedal {pedal} from frame {frame}": "Desamarre el pedal {pedal} del marco {frame}",
  "site/src/words/fixes.Say.with_neighbor: You need that thread and its {is_left, select, true {left} other {right}} neighbor.": "Necesita ese hilo y su vecino de la {is_left, select, true {izquierda} other {derecha}}.",
  "site/src/words/places.Say.after: Look at thread {thread}, {rows, plural, one {one row} other {# rows}} after your flaw, toward the reed.": "Mire el hilo {thread}, {rows, plural, one {una pasada} other {# pasadas}} después de su falla, hacia el peine.",
  "site/src/words/places.Say.before: Look at thread {thread}, {rows, plural, one {one row} other {# rows}} before your flaw, toward your bench.": "Mire el hilo {thread}, {rows, plural, one {una pasada} other {# pasadas}} antes de su falla, hacia su banco.",
  "site/src/words/places.Say.color: {yarn, select, white {white} yellow {yellow} orange {orange} red {red} pink {pink} purple {purple} indigo {indigo} turquoise {turquoise} green {green} brown {brown} other {black}}": "{yarn, select, white {blanco} yellow {amarillo} orange {anaranjado} red {rojo} pink {rosado} purple {morado} indigo {añil} turquoise {turquesa} green {verde} brown {café} other {negro}}",
  "site/src/words/places.Say.end: {is_front, select, true {front} other {back}}": "{is_front, select, true {adelante} other {atrás}}",
  "site/src/words/places.Say.from_edge: {count, plural, one {Take the first thread at the {side} edge.} other {Count # threads in from the {side} edge.}}": "{count, plural, one {Tome el primer hilo de la orilla {side}.} other {Cuente # hilos desde la orilla {side}.}}",
  "site/src/words/places.Say.from_stripe: In {stripe}, {count, plural, one {take the first thread on} other {count # threads from}} its {side} side.": "En {stripe}, {count, plural, one {tome el primer hilo} other {cuente # hilos}} empezando por su {side}.",
  "site/src/words/places.Say.kind: {kind, select, pulling {Pedals pull frames down} other {Pedals raise frames}}": "{kind, select, pulling {Los pedales bajan los marcos} other {Los pedales levantan los marcos}}",
  "site/src/words/places.Say.level: Look at thread {thread}, level with your flaw.": "Mire el hilo {thread}, a la altura de su falla.",
  "site/src/words/places.Say.nth_stripe: the {number, selectordinal, one {#st} two {#nd} few {#rd} other {#th}} {color} stripe from the {side}": "la {number}.ª franja de color {color} desde la {side}",
  "site/src/words/places.Say.only_stripe: the {color} stripe": "la franja de color {color}",
  "site/src/words/places.Say.pedal: pedal {pedal}": "el pedal {pedal}",
  "site/src/words/places.Say.pedals: pedals {low} and {high}": "los pedales {low} y {high}",
  "site/src/words/places.Say.side: {is_left, select, true {left} other {right}}": "{is_left, select, true {izquierda} other {derecha}}",
  "site/src/words/places.Say.sizes: {threads} threads · {frames} frames · {pedals} pedals": "{threads} hilos · {frames} marcos · {pedals} pedales",
  "site/src/words/places.Say.to_frame: Frame {frame} is the {number, selectordinal, one {#st} two {#nd} few {#rd} other {#th}} from the {end}.": "El marco {frame} es el {number}.º desde {end}.",
  "site/src/words/places.Say.to_pedal: Pedal {pedal} is the {number, selectordinal, one {#st} two {#nd} few {#rd} other {#th}} from the {side}.": "El pedal {pedal} es el {number}.º desde la {side}.",
  "site/src/words/problems.Say.bad_frame: “{word}” isn’t a frame. This loom has frames 1 to {frames}.": "“{word}” no es un marco. Este telar tiene los marcos 1 a {frames}.",
  "site/src/words/problems.Say.bad_pedal: “{word}” isn’t a pedal. This loom has pedals 1 to {pedals}.": "“{word}” no es un pedal. Este telar tiene los pedales 1 a {pedals}.",
  "site/src/words/problems.Say.bad_stripe: Stripe {stripe} needs a number of threads, from 1 to {most, number}.": "La franja {stripe} necesita un número de hilos, de 1 a {most, number}.",
  "site/src/words/problems.Say.bad_width: The stripes have to add up to between 2 and {most, number} threads, and these make {threads, number}.": "Las franjas deben sumar entre 2 y {most, number} hilos, y estas suman {threads, number}.",
  "site/src/words/problems.Say.frames_dash: “{typed}” could mean two things. For every frame from {from} to {to}, type “{all}”. For just those two, type “{from} {to}”.": "“{typed}” puede significar dos cosas. Para todos los marcos del {from} al {to}, escriba “{all}”. Para solo esos dos, escriba “{from} {to}”.",
  "site/src/words/problems.Say.lone_plus: “{typed}” needs exactly one pedal on each side of a plus, as in “1+2”.": "“{typed}” necesita exactamente un pedal a cada lado del signo más, como en “1+2”.",
  "site/src/words/problems.Say.long_steps: The order of the pedals can have at most {most} steps.": "El orden de los pedales puede tener {most} pasos como máximo.",
  "site/src/words/problems.Say.long_threading: The threading can have at most {most, number} threads.": "Puede escribir el marco de {most, number} hilos como máximo.",
  "site/src/words/problems.Say.no_name: Give the pattern a name.": "Póngale un nombre al diseño.",
  "site/src/words/problems.Say.no_steps: Type the pedal for each row, such as 1 2 3 4.": "Escriba el pedal de cada pasada, por ejemplo 1 2 3 4.",
  "site/src/words/problems.Say.no_threading: Type the frame of each thread, such as 1 2 3 4.": "Escriba el marco de cada hilo, por ejemplo 1 2 3 4.",
  "site/src/words/problems.Say.pedals_dash: “{typed}” could mean two things. For every pedal from {from} to {to}, type “{all}”. For just those two, type “{from} {to}”.": "“{typed}” puede significar dos cosas. Para todos los pedales del {from} al {to}, escriba “{all}”. Para solo esos dos, escriba “{from} {to}”.",
  "site/src/words/problems.Say.plus_in_threading: “{typed}” has a plus, but a thread is on just one frame. A plus is only for the order of the pedals.": "“{typed}” lleva un signo más, pero cada hilo va en un solo marco. El signo más es solo para el orden de los pedales.",
  "site/src/words/problems.Say.three_at_once: “{typed}” has more than two pedals at once. A step can have one pedal, or two.": "“{typed}” tiene más de dos pedales a la vez. Un paso puede tener un pedal o dos.",
  "site/src/words/problems.Say.with_itself: “{typed}” pairs a pedal with itself. A pair needs two different pedals.": "“{typed}” junta un pedal consigo mismo. Un par necesita dos pedales distintos.",
  "text: (what you haven't saved will be lost)": "(se perderá lo que no haya guardado)",
  "text: A change wasn't kept, because its item has been closed, replaced or removed.": "No se guardó un cambio, porque su elemento se cerró, se reemplazó o se quitó.",
  "text: Cancel": "Cancelar",
  "text: Dismiss": "Cerrar",
  "text: Enter the year in full.": "Escriba el año completo.",
  "text: OK": "Aceptar",
  "text: Reload": "Recargar",
  "text: Something went wrong.": "Algo salió mal.",
  "text: That could be two numbers. Write {whole} or {decimal}.": "Eso puede ser dos números. Escriba {whole} o {decimal}.",
  "text: This browser is too old for this page, so parts of it may not work.": "Este navegador es muy viejo para esta página, y puede que algunas partes no funcionen.",
  "text: This isn't valid.": "Esto no es válido.",
  "text: This page changed before you could answer “{text}”": "Esta página cambió antes de que pudiera responder “{text}”",
  "text: This page did not load fully.": "Esta página no cargó por completo.",
  "text: This page has changed, and your text may not have been saved. You had typed: “{text}”": "Esta página cambió y puede que su texto no se haya guardado. Había escrito: “{text}”",
  "text: You typed {typed}, which this field would take for {value}.": "Escribió {typed}, que este campo tomaría como {value}.",
  "text: Your changes couldn't be saved on this device.": "No se pudieron guardar sus cambios en este aparato."
}
