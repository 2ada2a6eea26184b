import ../paint/brush { ink }
import ../paint/figures
import ../rules/pieces { Piece }

// The map's own drawing of a piece, to go beside its name.
pub view Portrait(piece: Piece) {
  <svg
    class="portrait"
    viewBox="-33 -53 66 60"
    aria-hidden="true"
    stroke-linecap="round"
    stroke-linejoin="round"
  >
    for i, shape in figures.standing(piece) key i {
      <g transform="translate({shape.x} 0) scale({shape.scale})">
        if shape.line is some(width) {
          <path d={shape.path} fill="none" stroke={shape.color} stroke-width={width}/>
        } else {
          <path d={shape.path} fill={shape.color} stroke={ink}/>
        }
      </g>
    }
  </svg>
}
