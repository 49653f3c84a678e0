// A stretch of wall with two nails, and the sign that hangs from one of them.
import ../rules/remarks
import ../rules/signs { Side, Sign }

// The children are drawn on top of the sign. With `bound_for`, it drops into that tray.
pub view Wall(sign: Sign?, bound_for: Side? = none, children: view() = view() {}) {
  <div class="wall">
    for side in Side.all {
      <div class="place place-{side.name}">
        if sign is some(hung) and hung.position == side {
          <div class="hung" class.to-left={bound_for == :left} class.to-right={bound_for == :right}>
            <Plate sign={hung}/>children()
          </div>
        }
      </div>
    }
  </div>
}

table arrow_outline(side: Side) -> Str {
  :left  => "M78 172 L122 144 V161 H222 V183 H122 V200 Z"
  :right => "M222 172 L178 144 V161 H78 V183 H178 V200 Z"
}

view Plate(sign: Sign) {
  <svg
    class="plate ink-{sign.ink.name}"
    viewBox="0 0 300 230"
    role="img"
    aria-label={remarks.describe(sign)}
  >
    <path class="cord" d="M70 44 L150 6 L230 44"/>
    <rect class="enamel" y="40" width="300" height="190" rx="16"/>
    <rect class="border" x="11" y="51" width="278" height="168" rx="9"/>
    <text x="150" y="128">{sign.word.printed}</text>
    <path class="arrow" d={arrow_outline(sign.arrow)}/>
  </svg>
}
