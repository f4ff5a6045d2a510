// A reading drawn as a rosette of prayer beads. Each portion is a curved ray of four beads, and
// they go clockwise from the top.
import ../rules/sheet { Sheet }

const full_turn = 6.283185307179586

pub view Rosette(sheet: Sheet) {
  <svg
    class="rosette"
    class.complete={sheet.is_complete()}
    viewBox="-100 -100 200 200"
    aria-hidden="true"
  >
    <circle class="rim" r="98"/>
    <circle class="rim" r="50"/>
    for quarter, mark in sheet.marks key quarter {
      (x, y, size) = bead(quarter, sheet.marks.size / 4)
      <circle class="bead" data-state={mark.state} cx={x} cy={y} r={size}/>
    }
    <Star radius={44.0}/>
    <text y="1">"{sheet.reading + 1}"</text>
  </svg>
}

fn bead(quarter: Int, portions: Int) -> (F64, F64, F64) {
  step = F64(quarter % 4)
  distance = 58.0 + step * 9.5 + step * step * 0.45
  angle = (F64(quarter / 4) + step * 0.5) / F64(portions) * full_turn
  size = distance * if portions > 30 { 0.043 } else { 0.06 }
  (distance * angle.sin(), -distance * angle.cos(), size)
}

// The eight-pointed star that marks each quarter in the margin of a printed Quran.
view Star(radius: F64) {
  side = radius * 1.414

  <rect x={-side / 2.0} y={-side / 2.0} width={side} height={side}/>
  <rect x={-side / 2.0} y={-side / 2.0} width={side} height={side} transform="rotate(45)"/>
  <circle class="heart" r={radius * 0.62}/>
}
