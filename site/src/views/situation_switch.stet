import icons { Icon }
import ../rules/design { Situation }

pub view SituationSwitch(situation: Situation, on.choose: Situation) {
  <div class="segmented" role="group" aria-label="The car is">
    for choice in Situation.all {
      <button aria-pressed={choice == situation} on.click={on.choose(choice)}>
        <Icon name={if choice == :parked { icons.circle_parking } else { icons.gauge }}/>
        {choice.label}
      </button>
    }
  </div>
}
