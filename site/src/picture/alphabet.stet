// The slate's handwriting. Each letter is the path of the chalk, written as in SVG, with the
// baseline at 0, small letters 10 high and capitals 16.

pub data Glyph { width: F64, path: Str }

pub fn glyph(letter: Char) -> Glyph? {
  (width, path) = try strokes(letter)
  Glyph { width: F64(width), path }
}

table strokes(letter: Char) -> (Int, Str)? {
  ' '  => (4, "")
  'a'  => (9, "M8 -8Q5 -11 2 -8.5Q-1 -5 1 -1.5Q4 2 8 -4M8 -10L8 -2L9 0")
  'b'  => (8, "M.5 -16L0 0M.3 -6Q4 -12 7 -8.5Q9.5 -4 6.5 -1Q3.5 1 0 -1.5")
  'c'  => (8, "M7.5 -8.5Q4 -11.5 1.5 -8Q-1 -4 1.5 -1Q4.5 1.5 8 -2")
  'd'  => (9, "M8 -8Q5 -11 2 -8.5Q-1 -5 1 -1.5Q4 2 8 -4M8.5 -16L8 -2L9 0")
  'e'  => (8, "M.5 -4.5L8 -6Q7 -11 3 -9.5Q-1 -7 .8 -2Q3.5 2 8 -1.5")
  'f'  => (7, "M8 -15Q3.5 -18 3 -12L2.5 0M-.5 -9L6.5 -9.5")
  'g'  => (8, "M8 -8Q5 -11 2 -8.5Q-1 -5 1 -1.5Q4 1.5 8 -4M8 -10L8 2Q6.5 8 .5 4.5")
  'h'  => (8, "M.5 -16L0 0M.2 -5Q3 -11 6.5 -9.5Q8 -8 8 0")
  'i'  => (2, "M1 -9.5L1 0M1 -14.5L1.2 -14")
  'j'  => (4, "M3 -9.5L3 3Q2 7 -2 5M3 -14.5L3.2 -14")
  'k'  => (8, "M.5 -16L0 0M7 -10L.5 -4.5L8 0")
  'l'  => (3, "M1 -16L.7 -2Q1 .5 3 -.3")
  'm'  => (13, "M0 -10V0M0 -6Q3 -11 5.5 -9.5Q6.5 -8 6.5 0M6.5 -6Q9.5 -11 12 -9.5Q13 -8 13 0")
  'n'  => (8, "M0 -10V0M0 -5Q3 -11 6.5 -9.5Q8 -8 8 0")
  'o'  => (9, "M5 -10Q0 -9.5 0 -4.5Q.5 0 4.5 0Q9 -.5 9 -5.5Q8.5 -9.5 3.5 -9.7")
  'p'  => (8, "M.3 -10L0 6M.3 -6Q4 -12 7 -8.5Q9.5 -4 6.5 -1Q3.5 1 0 -1.5")
  'q'  => (9, "M8 -8Q5 -11 2 -8.5Q-1 -5 1 -1.5Q4 2 8 -4M8 -10L7.7 6L10 4")
  'r'  => (7, "M0 -10L.3 0M.2 -5Q3 -11.5 7 -9")
  's'  => (7, "M6.5 -9Q2 -11 .6 -8Q.3 -6 3.5 -5Q8 -3.5 6.5 -1.2Q4 1.2 0 -1")
  't'  => (7, "M3 -14.5L2.5 -2.5Q3 1 7 -.8M-.5 -9.3L6.5 -9.8")
  'u'  => (8, "M0 -10V-3Q1 1 4 -.3Q6.5 -1.5 7.5 -5M7.5 -10L8 0")
  'v'  => (8, "M0 -10L4 0L8 -10")
  'w'  => (13, "M0 -10L3 0L6.5 -8L10 0L13 -10")
  'x'  => (8, "M0 -10L8 0M8 -10L0 0")
  'y'  => (8, "M0 -10L4.3 -1M8.5 -10L3 3.5Q2 6.5 -.5 5.5")
  'z'  => (8, "M.5 -9.5L7.5 -10L0 0L8 -.3")
  'A'  => (12, "M0 0L6 -16L12 0M2 -5.5L10 -6")
  'B'  => (10, "M.5 0V-16Q9 -17 9 -12Q8.5 -9 3 -8.5Q11 -8.5 10 -3.5Q8.5 .5 .5 0")
  'C'  => (11, "M11 -14Q7 -18 2.5 -14Q-2 -8 1.5 -2.5Q6 2 11 -2")
  'D'  => (11, "M.5 0V-16Q11.5 -16 11 -7.5Q10 0 .5 0")
  'E'  => (10, "M10 -16L.5 -15.7L0 0L10 -.3M.3 -8L8 -8.5")
  'F'  => (9, "M10 -16L.5 -15.7L0 0M.3 -8L7.5 -8.5")
  'G'  => (12, "M11 -14Q7 -18 2.5 -14Q-2 -8 1.5 -2.5Q6 2 11 -2L11.5 -7.5L6.5 -7")
  'H'  => (11, "M.5 -16L0 0M11 -16L10.5 0M0 -8L11 -8.5")
  'I'  => (6, "M3 -16V0M0 -15.8L6 -16.2M0 .2L6 -.2")
  'J'  => (9, "M8 -16V-4Q7 1 3 0Q.5 -.8 0 -4")
  'K'  => (10, "M.5 -16L0 0M10 -16L.5 -7.5L10.5 0")
  'L'  => (9, "M.5 -16L0 0L9.5 -.3")
  'M'  => (14, "M0 0L1.5 -16L7 -5L12.5 -16L14 0")
  'N'  => (11, "M0 0L.5 -16L10.5 0L11 -16")
  'O'  => (13, "M7 -16Q0 -15.5 0 -7.5Q.5 0 6.5 0Q13 -.5 13 -8.5Q12.5 -15.5 5 -15.7")
  'P'  => (10, "M0 0L.5 -16Q10.5 -17 10 -11Q9 -6.5 .5 -6.5")
  'Q'  => (13, "M7 -16Q0 -15.5 0 -7.5Q.5 0 6.5 0Q13 -.5 13 -8.5Q12.5 -15.5 5 -15.7M8 -4L13.5 2")
  'R'  => (10, "M0 0L.5 -16Q10 -17 9.5 -11.5Q8.5 -7.5 2 -7.5L10.5 0")
  'S'  => (10, "M9.5 -14.5Q3 -18 .8 -13Q0 -9.5 5 -8.2Q11.5 -6.5 9.3 -2Q6 2 0 -1.7")
  'T'  => (11, "M-.5 -15.7L12 -16.2M6 -16L5.5 0")
  'U'  => (11, "M0 -16V-5Q1 0 5.5 0Q10.5 0 11 -6V-16")
  'V'  => (12, "M0 -16L6 0L12 -16")
  'W'  => (16, "M0 -16L4 0L8 -11L12 0L16.5 -16")
  'X'  => (11, "M0 -16L11 0M11 -16L0 0")
  'Y'  => (10, "M0 -16L5.5 -8L11 -16M5.5 -8L5.2 0")
  'Z'  => (11, "M.5 -15.7L10.5 -16L0 0L11 -.3")
  '0'  => (9, "M5 -15Q0 -14.5 0 -7Q.3 0 4.5 0Q9 -.5 9 -8Q8.7 -14.5 4 -14.8")
  '1'  => (6, "M0 -11.5L4.5 -15L4.2 0")
  '2'  => (9, "M.5 -12Q3 -16.5 7 -14.3Q11 -10.5 0 0L9.5 -.3")
  '3'  => (9, "M.5 -13.5Q5 -16.5 8 -13.3Q9 -9.5 3.5 -8.2Q10.5 -8 8.7 -2.7Q5.5 2 0 -1.7")
  '4'  => (10, "M7.3 0L7.5 -15L0 -4.5L10.5 -4.8")
  '5'  => (9, "M8.5 -15L1.5 -14.8L.8 -8.3Q9.5 -11 9 -4Q7 2.3 0 -1.5")
  '6'  => (9, "M7.5 -15Q0 -13 0 -5Q.5 0 4.5 0Q9 -.5 9 -5Q7 -11.5 .3 -6")
  '7'  => (9, "M0 -14.7L9.5 -15L3.2 0")
  '8'  => (9, "M4.5 -15C-1 -15 0 -10 4.5 -8C11 -5 10 0 4.5 0C-1 0 -2 -5 4.5 -8C9 -10 10 -15 4.5 -15")
  '9'  => (9, "M8.7 -10Q3 -3.5 0 -9.5Q0 -15 4.5 -15Q9 -15 8.8 -9Q8.5 -3 4 0")
  '.'  => (2, "M.8 -.5L1.2 0")
  ','  => (2, "M1.5 -1L0 3")
  ':'  => (2, "M.8 -.8L1.2 -.3M.8 -8.5L1.2 -8")
  '!'  => (3, "M2 -16L1.4 -5M1 -.5L1.4 0")
  '?'  => (8, "M0 -13Q3 -17.5 7 -15Q10 -11.5 4 -8V-5M3.8 -.5L4.2 0")
  '\'' => (2, "M1.5 -16L.5 -12")
  '('  => (4, "M4 -17Q-3 -7 4 3")
  ')'  => (4, "M0 -17Q7 -7 0 3")
  '+'  => (9, "M0 -7L9 -7.3M4.6 -12L4.4 -2.5")
  '-'  => (6, "M0 -6L6 -6.3")
  '='  => (9, "M0 -9.5L9 -9.8M0 -4.5L9 -4.7")
  '>'  => (8, "M0 -12L8 -7L0 -2")
  '…'  => (12, "M.8 -.5L1.2 0M5.8 -.5L6.2 0M10.8 -.5L11.2 0")
  '∞'  => (24, "M12 -7C4 -17 0 -10 0 -7C0 -4 4 3 12 -7C20 -17 24 -10 24 -7C24 -4 20 3 12 -7")
  else => none
}
