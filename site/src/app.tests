import test_tabs { open_tab }
import ./helpers { cloth_in, corner }

with test_tabs

test "the cloth is drawn from the pattern, with its first row at the bottom" {
  cloth = cloth_in(open_tab("/"), "[aria-label='Ojo de pájaro']")
  expect cloth.size == 28 and cloth.all(row => row.size == 113)
  expect not cloth.any(row => row.has('?') or row.has('*'))
  expect corner(cloth, 20, 3)
    == ["..rr..rrr..rr...yy..", ".rr..rr.rr..rr.yy..t", "rr..rr...rr..ryy..tt"]
}
