import ./picture/lettering

// Text in the slate's own handwriting, for use outside the canvas. It's as tall as its font.
pub view Chalked(text: Str) {
  <svg class="chalked" viewBox="-2 -19 {lettering.width_of(text) + 5.0} 27" aria-hidden="true">
    for i, letter in lettering.lay_out(text) key i {
      <path
        d={letter.path}
        transform="translate({letter.at.x} {letter.at.y}) rotate({letter.turn.to_degrees()})"
      />
    }
  </svg>
  <span class="sr-only">{text}</span>
}
