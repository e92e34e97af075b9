import ./helpers { order, picture, pulling_twill, twill }
import ./pattern { singly }

fn misstepping(kind: MisstepKind) -> Loom {
  Loom { ..Loom.intended(twill()), misstep: Misstep { row: 1, kind } }
}

test "a twill's floats move over by one thread in each row, and then start again" {
  expect picture(Loom.intended(twill()), rows: 5)
    == ["rr..gg..", ".rr..gg.", "..rr..gg", "r..rg..g", "rr..gg.."]
}

test "a wrong pedal changes one row" {
  expect picture(misstepping(:pressed(:one(3)))) == ["rr..gg..", "r..rg..g", "..rr..gg", "r..rg..g"]
}

test "a skipped step brings every later row forward" {
  expect picture(misstepping(:skipped)) == ["rr..gg..", "..rr..gg", "r..rg..g", "rr..gg.."]
}

test "a doubled step weaves the row before again, and holds back every later row" {
  expect picture(misstepping(:doubled)) == ["rr..gg..", "rr..gg..", ".rr..gg.", "..rr..gg"]
}

test "the cloth is two or more whole rounds of the pedals" {
  expect twill().length() == 28
  expect Pattern { ..twill(), steps: singly([0, 1, 2]) }.length() == 30
  expect Pattern { ..twill(), steps: List.filled(50, Press.one(0)) }.length() == 100
}

test "a pulling loom has on top the threads whose frames the pedal isn't tied to" {
  expect picture(Loom.intended(Pattern { ..twill(), kind: :pulling }))
    == ["..rr..gg", "r..rg..g", "rr..gg..", ".rr..gg."]
}

fn first_four(pattern: Pattern) -> List<Text> {
  picture(Loom.intended(pattern)).map(row => Text(row[..4]))
}

test "a pair moves the frames that either of its pedals is tied to, on both kinds of loom" {
  expect first_four(pulling_twill()) == ["..rr", "r..r", "rr..", ".rr."]
  expect first_four(Pattern { ..pulling_twill(), kind: :raising })
    == ["rr..", ".rr.", "..rr", "r..r"]
  expect first_four(Pattern { ..twill(), steps: order("1+2 3 2+4") })
    == ["rrr.", "..rr", "rrrr", "rrr."]
}
