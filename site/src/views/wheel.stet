// The drawn steering wheel. Its controls can be tapped, held and turned.
import icons { Icon }
import ../rules/controls { Input }
import ./keys { ControlIcon }

// wheel.css fills a button over the same time.
const hold_time = 500ms

// `children` is what the display shows, and `lit` is an input whose control should glow.
pub view Wheel(lit: Input?, children: view(), on.use: Input) {
  <div class="wheel" role="group" aria-label="Steering wheel">
    <Body/>
    <div class="window">children()</div>
    for (tap, hold) in buttons key tap {
      <Button
        input={tap}
        is_lit={lit == tap or lit == hold}
        on.tap={on.use(tap)}
        on.hold={on.use(hold)}
      />
    }
    for turn in [Input.turn_left, :turn_right] {
      <button
        class="plain key at-{turn.name}"
        class.lit={lit == turn}
        aria-label={turn.label}
        on.click={on.use(turn)}
      >
        <Icon name={if turn == :turn_left { icons.rotate_ccw } else { icons.rotate_cw }}/>
      </button>
    }
  </div>
}

const buttons: List<(Input, Input)> = [
  (:map, :hold_map), (:menu, :hold_menu), (:voice, :hold_voice), (:star, :hold_star),
  (:back, :hold_back), (:ok, :hold_ok), (:knob, :hold_knob),
]

// As in a car, a long press acts while the button is still down, and letting go then does nothing.
view Button(input: Input, is_lit: Bool, on.tap, on.hold) {
  var was_held = false

  action wait_for_hold() {
    restart if running

    @was_held = false
    await sleep(hold_time)
    @was_held = true
    await on.hold()
  }

  <button
    class="plain key at-{input.name}"
    class.lit={is_lit}
    class.holding={wait_for_hold.running}
    aria-label="{input.label} button"
    on.pointerdown={if event.button == 0 { wait_for_hold() }}
    on.pointerup={wait_for_hold.stop()}
    on.pointerleave={wait_for_hold.stop()}
    on.pointercancel={wait_for_hold.stop()}
    on.contextmenu={event.prevent_default()}
    on.click={
      is_from_keyboard = event.click_count == 0
      if is_from_keyboard or not @was_held { on.tap() }
    }
  >
    <ControlIcon control={input.control}/>
    <span>{input.label}</span>
  </button>
}

view Body() {
  <svg class="body" viewBox="0 0 600 600" aria-hidden="true">
    <defs>
      <radialGradient id="leather" gradientUnits="userSpaceOnUse" cx="300" cy="300" r="296">
        <stop offset="0.84" stop-color="#0c1013"/>
        <stop offset="0.91" stop-color="#3b454d"/>
        <stop offset="0.95" stop-color="#2c343b"/>
        <stop offset="1" stop-color="#0c1013"/>
      </radialGradient>
      <linearGradient id="molding" x1="0" y1="0" x2="0" y2="1">
        <stop offset="0" stop-color="#39434b"/>
        <stop offset="1" stop-color="#1a2025"/>
      </linearGradient>
    </defs>
    <path class="spoke" d="M236 380L268 565H332L364 380z" fill="url(#molding)"/>
    <path class="inset" d="M276 436L288 530H312L324 436z"/>
    <path
      class="spoke"
      d="M36 244Q130 258 220 250H380Q470 258 564 244L548 394Q460 386 380 402H220Q140 386 52 394z"
      fill="url(#molding)"
    />
    <circle cx="300" cy="300" r="273" fill="none" stroke="url(#leather)" stroke-width="46"/>
    <circle class="stitches" cx="300" cy="300" r="259"/>
    <rect class="marker" x="295" y="6" width="10" height="42" rx="2"/>
    <rect class="inset" x="64" y="260" width="142" height="120" rx="18"/>
    <rect class="inset" x="388" y="260" width="152" height="120" rx="18"/>
    <path
      class="hub"
      d="M250 243H350Q382 245 381 280L374 372Q366 424 300 424Q234 424 226 372L219 280Q218 245 250 243z"
      fill="url(#molding)"
    />
    <circle class="badge-ring" cx="300" cy="322" r="27"/>
    <path class="badge-arrow" d="M300 305l12 30l-12 -7l-12 7z"/>
  </svg>
}
