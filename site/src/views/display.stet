// The instrument display that shows through the top of the wheel.
import ../rules/design { Mode, Picture, Situation }

pub view Display(mode: Mode, situation: Situation = :parked, children: view()) {
  <div class="display">
    <svg viewBox="0 0 270 140" aria-hidden="true" key={mode.name}>
      <Scene picture={mode.picture}/>
    </svg>
    <header>
      <strong class="mode-name">{mode.name}</strong>
      <span class="speed">
        if situation == :parked { "P" } else { "62 km/h" }
      </span>
    </header>
    children()
  </div>
}

view Scene(picture: Picture) {
  match picture {
    :map => {
      <Streets/>
      <path class="route" d="M128 145L132 82L192 74L202 20"/>
      <path class="car" d="M131 92l9 21l-10 -5l-10 4z"/>
    }
    :route => {
      <Streets/>
      <path class="route" d="M58 112L60 92L192 74L197 48"/>
      <circle class="car" cx="58" cy="112" r="5"/>
      <circle class="pin" cx="197" cy="46" r="7"/>
    }
    :list => for row in 0..3 {
      <Row index={row}/>
      <circle class="ink" cx="32" cy={44 + row * 28} r="5"/>
    }
    :switches => for row in 0..3 {
      <Row index={row}/>
      <rect
        class="ink"
        class.on={row != 1}
        x="218"
        y={38 + row * 28}
        width="24"
        height="12"
        rx="6"
      />
    }
    :tiles => for tile in 0..6 {
      (x, y) = (18 + tile % 3 * 80, 32 + tile / 3 * 42)
      <rect class="cell" class.chosen={tile == 0} x={x} y={y} width="74" height="37" rx="6"/>
      <circle class="ink" cx={x + 37} cy={y + 13} r="6"/>
      <rect class="ink" x={x + 20} y={y + 25} width="34" height="4" rx="2"/>
    }
    :keyboard => for i, letter in letters key i {
      (x, y) = (18 + i % 9 * 26, 34 + i / 9 * 26)
      <rect class="cell" class.chosen={i == 11} x={x} y={y} width="23" height="23" rx="4"/>
      <text x={x + 11} y={y + 16}>{letter}</text>
    }
  }
}

const letters: List<Text> = List.filled_by(26, i => "{Char(u8(65 + i))}")

view Row(index: Int) {
  <rect
    class="cell"
    class.chosen={index == 0}
    x="18"
    y={32 + index * 28}
    width="234"
    height="24"
    rx="6"
  />
  <rect class="ink" x="46" y={42 + index * 28} width={120 - index * 22} height="4" rx="2"/>
}

view Streets() {
  <path class="park" d="M142 92L182 87L176 140H139z"/>
  <path class="river" d="M222 -5C210 50 262 70 236 145"/>
  <path
    class="street"
    d="M0 100L270 63M0 52L270 34M66 0L55 140M137 0L128 140M206 0L181 140M0 126L130 118"
  />
}
