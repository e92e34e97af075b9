// The Spanish that tells her what to look for and which way to count, outside of a check or a fix.
import test_tabs { BrowserTab, css, open_tab }
import ./helpers { choose, cloth_in, compare, corner, open_with, point_at }
import ./rules/helpers as rule_helpers { pairs }

with test_tabs

fn in_spanish() -> BrowserTab {
  tab = open_tab("/")
  tab.click("Español")
  tab
}

fn question_and_answers(tab: BrowserTab) -> List<Text> {
  tab.texts(css(".question > *, .answers :is(strong, small)"))
}

test "in Spanish, each answer about the flaw has its own explanation" {
  tab = in_spanish()
  expect question_and_answers(tab) == [
    "¿Hacia dónde corre la falla?",
    "Mire la tela desde su banco, por el lado que queda arriba.",
    "A lo largo",
    "Corre hacia usted y sigue un hilo de la urdimbre.",
    "A lo ancho",
    "Corre de orilla a orilla y sigue una pasada.",
  ]
  tab.click("A lo largo")
  expect question_and_answers(tab) == [
    "¿Cómo se repite?",
    "Busque más rayas iguales de una orilla a la otra.",
    "Una sola vez",
    "El resto de la tela está bien.",
    "Cada 14 hilos",
    "Vuelve una vez en cada repetición.",
    "Más seguido",
    "Vuelve varias veces en cada repetición.",
  ]
  tab.click("Atrás")
  tab.click("A lo ancho")
  expect question_and_answers(tab)[1] == "Busque más rayas iguales en lo que ya tejió."
}

test "in Spanish, the pointer's buttons move it the way that they say" {
  tab = in_spanish()
  compare(tab, "A lo ancho", "No lo sé")
  point_at(tab, thread: 30, row: 23)
  tab.click("Un hilo a la izquierda")
  tab.click("Una pasada después")
  expect tab.texts(css(".slider b")) == ["29", "24"]
  expect tab.texts(css(".whereabouts")) == ["Es el paso 10 de 14, con el pedal 2."]
  tab.click("Un hilo a la derecha")
  tab.click("Una pasada antes")
  expect tab.texts(css(".slider b")) == ["30", "23"]
}

test "in Spanish, the pictures of a fix say which is before and which is after" {
  tab = in_spanish()
  compare(tab, "A lo largo", "Una sola vez")
  expect tab.texts(css(".reference figcaption")) == ["Como debe quedar"]
  choose(tab, "El hilo 57 se reventó y dejó un hueco")
  expect tab.texts(css(".before figcaption")) == ["Lo que debe encontrar"]
  expect tab.texts(css(".after figcaption")) == ["Después del arreglo"]
  tab.click("No es lo que encuentro")
  expect tab.texts(css(".rejected .badge")) == ["No estaba en el telar"]
}

test "in Spanish, a check before she weaves a row again says why" {
  tab = open_with(pairs())
  tab.click("Español")
  compare(tab, "A lo ancho", "Una sola vez")
  point_at(tab, thread: 24, row: 13)
  choose(tab, "La pasada 13 se tejió con el pedal 2 solo, no con los pedales 1 y 2")
  expect tab.texts(css(".lead"))[0].starts_with(
    "Un amarre que se acaba de soltar, o un marco que se acaba de aflojar, también puede tejer una pasada así."
  )
}

test "in Spanish, so does a check for a flaw that may have started midway" {
  tab = in_spanish()
  compare(tab, "A lo ancho", "No lo sé")
  choose(tab, "El paso 1 siempre se teje con el pedal 2, no con el 1")
  expect tab.texts(css(".lead"))[0]
    .starts_with("2 errores podrían tejer su falla. Pudo empezar a medio tejido")
}

// A pattern that's entered from the wrong side would put every fix in the wrong place.
test "in Spanish, the form counts from the left and the front, and a pedal raises its frames" {
  tab = in_spanish()
  tab.click("Diseños")
  tab.click("Escribir el suyo")
  expect tab.texts(css(".question p, .editor label small, .editor legend")) == [
    "Cuente los hilos y los pedales desde su izquierda, y los marcos desde adelante.",
    "Una repetición, desde la orilla izquierda. Si las orillas son distintas, escriba toda la urdimbre.",
    "¿Qué marcos levanta cada pedal?",
    "Una vuelta, con un pedal por cada pasada. Para dos pedales a la vez, escriba 1+2.",
    "Franjas, desde la izquierda",
  ]
  tab.type("Marcos", "3")
  tab.type("Pedales", "2")
  tab.type("El marco de cada hilo", "1 2 3")
  tab.type("El orden de los pedales", "1 2")
  tab.click("El pedal 1 levanta el marco 2")
  expect corner(cloth_in(tab, ".preview"), 6, 2) == [".rr.rr", "r..r.."]
  expect tab.texts(css(".preview figcaption")) == ["48 hilos · 3 marcos · 2 pedales"]
}

test "in Spanish, the form, the glossary and the large picture say that her pedals pull frames down" {
  tab = in_spanish()
  expect tab.texts(css(".cloth .kind")) == ["Los pedales levantan los marcos"]
  tab.click("¿Primera vez en el telar?")
  tab.click("Diseños")
  tab.click("Escribir el suyo")
  tab.type("¿Sus pedales levantan los marcos o los bajan?", "Los pedales bajan los marcos")
  expect tab.texts(css(".tie-up legend")) == ["¿Qué marcos baja cada pedal?"]
  tab.click("El pedal 1 baja el marco 2")
  expect corner(cloth_in(tab, ".preview"), 4, 1) == [".rrr"]
  tab.click("Guardar y usar")
  expect tab.texts(css(".cloth .kind")) == ["Los pedales bajan los marcos"]
  expect tab.is_visible("Una cuerda con la que un pedal baja un marco.")
  expect tab.has_text(css(".glossary"), "Cuando un pedal lo baja, la trama pasa por encima")
}
