fn both(a: Truth, b: Truth) -> Truth { Formula.all([:part(0), :part(1)]).evaluate([a, b]) }
fn either(a: Truth, b: Truth) -> Truth { Formula.any([:part(0), :part(1)]).evaluate([a, b]) }
fn opposite(a: Truth) -> Truth { Formula.negation(:part(0)).evaluate([a]) }

test both {
  :yes, :yes     => :yes
  :yes, :no      => :no
  :unknown, :no  => :no
  :unknown, :yes => :unknown
}

test either {
  :no, :no       => :no
  :no, :yes      => :yes
  :unknown, :yes => :yes
  :unknown, :no  => :unknown
}

test opposite {
  :yes     => :no
  :no      => :yes
  :unknown => :unknown
}
