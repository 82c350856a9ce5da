import ../rules/reckoning { Plight, theories }

test "every theory can be written in the slate's alphabet, and fits its corner" (plight: Plight) {
  for theory in theories(plight) {
    expect lettering.lay_out(theory).size == theory.char_count()
    expect theory_lines(theory).size <= 4
  }
}
